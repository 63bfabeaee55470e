part of procession

// The time between two people, beyond what they need.
spec fn slack(party: Procession, starts: [Int], earlier: Int, later: Int) -> Int {
  require 0 <= earlier < later < starts.size and starts.size == party.walks.size

  starts[later] - starts[earlier] - party.headways[later][earlier]
}

spec fn leaves_headways(party: Procession, starts: [Int]) -> Bool {
  starts.size == party.walks.size and every later in 0..starts.size {
    every earlier in 0..later { slack(party, starts, earlier, later) >= 0 }
  }
}

// Someone from `at` on has no time to spare behind someone who's ahead of `at`.
spec fn is_tight(party: Procession, starts: [Int], at: Int) -> Bool {
  require 0 <= at and starts.size == party.walks.size

  any later in at..starts.size {
    any earlier in 0..at { slack(party, starts, earlier, later) == 0 }
  }
}

spec fn are_spaces(waits: [Int], starts: [Int]) -> Bool {
  waits.size == starts.size
    and every at in 1..starts.size { waits[at] == starts[at] - starts[at - 1] }
}

proof fn spacing_is_headways(party: Procession, starts: [Int]) {
  claim is_well_spaced(party.walks, starts) == leaves_headways(party, starts)

  if starts.size == party.walks.size {
    prove every later in 0..starts.size {
      every earlier in 0..later {
        is_safe_delay(party.walks[earlier], party.walks[later], starts[later] - starts[earlier])
          == (slack(party, starts, earlier, later) >= 0)
      }
    } by {
      spec (leader, follower) = (party.walks[earlier], party.walks[later])
      spec (delay, least) = (starts[later] - starts[earlier], party.headways[later][earlier])
      if delay >= least {
        longer_is_safe(leader, follower, least, delay)
      } else if is_safe_delay(leader, follower, delay) {
        // If this were safe, then so would a tick less than the headway be.
        longer_is_safe(leader, follower, delay, least - 1)
      }
    }
  }
}

// If each person keeps their wait, no two are closer than in the starts that the waits came from.
proof fn waits_add_up(waits: [Int], starts: [Int], sent: [Int], earlier: Size, later: Size) {
  require are_spaces(waits, starts) and keeps_to(waits, sent) and earlier <= later < sent.size
  claim sent[later] - sent[earlier] >= starts[later] - starts[earlier]

  if later > earlier { waits_add_up(waits, starts, sent, earlier, later - 1) }
}

proof fn spaces_are_safe(party: Procession, starts: [Int], waits: [Int]) {
  require leaves_headways(party, starts) and are_spaces(waits, starts)
  claim are_safe_waits(party.walks, waits)

  prove every sent: List<Int> {
    if keeps_to(waits, sent) { is_well_spaced(party.walks, sent) }
  } by {
    if keeps_to(waits, sent) {
      prove every later in 0..sent.size {
        every earlier in 0..later { slack(party, sent, earlier, later) >= 0 }
      } by {
        waits_add_up(waits, starts, sent, earlier, later)
      }

      spacing_is_headways(party, sent)
    }
  }
}

// Sending in everyone from one place on a tick sooner shows that the wait there is needed.
proof fn tight_spaces_are_needed(party: Procession, starts: [Int], waits: [Int]) {
  require leaves_headways(party, starts) and are_spaces(waits, starts)
  require every at in 1..starts.size { is_tight(party, starts, at) }
  require every start in starts { Int.min_value() <= start <= Int.max_value() }
  claim are_all_needed(party.walks, waits)

  prove every at in 1..waits.size {
    not are_safe_waits(party.walks, waits[..at] + [waits[at] - 1] + waits[at + 1..])
  } by {
    spec hasty = starts[..at] + starts[at..].map(start => start - 1)
    prove every start in hasty { Int.min_value() <= start <= Int.max_value() }
    prove keeps_to(waits[..at] + [waits[at] - 1] + waits[at + 1..], hasty)

    // The two who had no time to spare are now a tick too close.
    prove not is_well_spaced(party.walks, hasty) by { spacing_is_headways(party, hasty) }
  }
}
