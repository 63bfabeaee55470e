// Start times for everyone, worked out backward from the moment when the last walker has to arrive.
import ./party { most_walkers }
import ./spacing { headway, is_safe_delay, longer_is_safe }
import ./walk { Walk, feet_at, is_settled, tail_at }

part proofs/procession

// Nobody takes longer than this to settle, so nobody has to wait longer for them.
const longest_headway = 15_000

// Everyone's walk, in the agreed order. `headways[later][earlier]` is the wait between two of them.
// Every pair has one, since a long train may still be on the floor when the next walker has
// settled.
pub type Procession { pub readonly walks: List<Walk>, headways: List<List<Int>> }
  claim 1 <= @walks.size <= most_walkers and @headways.size == @walks.size
  claim every later, row in @headways {
    row.size == later and every earlier, delay in row {
      delay <= longest_headway
        and is_safe_delay(@walks[earlier], @walks[later], delay)
        and not is_safe_delay(@walks[earlier], @walks[later], delay - 1)
    }
  }

pub fn Procession.new(walks: [Walk]) -> Procession {
  require 1 <= walks.size <= most_walkers
  claim result.walks == walks

  headways =
    List.filled_by(walks.size, later => walks[..later].map(it => headway(it, walks[later])))
  Procession { walks, headways }
}

// Nobody bunches up behind anyone who's ahead of them in the order, at any moment.
pub spec fn is_well_spaced(walks: [Walk], starts: [Int]) -> Bool {
  starts.size == walks.size and every later in 0..walks.size {
    every earlier in 0..later {
      is_safe_delay(walks[earlier], walks[later], starts[later] - starts[earlier])
    }
  }
}

// These starts are safe, and leave the last walker their share of a piece that ends at `ending`.
pub spec fn is_in_time(walks: [Walk], starts: [Int], ending: Int) -> Bool {
  walks.size >= 1
    and is_well_spaced(walks, starts)
    and starts[walks.size - 1] + walks[walks.size - 1].share_of_piece() <= ending
}

// All of these people are at their places, with their trains drawn in.
pub spec fn are_in_place(walks: [Walk], starts: [Int], now: Int) -> Bool {
  walks.size <= starts.size and every at, walk in walks { is_settled(walk, now - starts[at]) }
}

// All but the last walker start on one of the marks, if there are any.
pub spec fn is_on_marks(starts: [Int], marks: [Int]) -> Bool {
  marks.is_empty() or every at in 0..starts.size - 1 { marks.has(starts[at]) }
}

// The last walker's share of the piece runs up to `ending`. Each of the others starts as late as
// they safely can, or else at the last of the `marks` before that, if there is one.
pub fn Procession.starts(self, ending: Int, marks: [Int]) -> List<Int> {
  proved require every mark in marks { mark >= 0 }
  proved require every later in 0..marks.size {
    every earlier in 0..later { marks[earlier] <= marks[later] }
  }

  require ending >= 0
  claim never panics
  claim is_well_spaced(@walks, result)
  claim result[@walks.size - 1] + @walks[@walks.size - 1].share_of_piece() == ending
  claim result[0] >= -most_walkers * longest_headway
  claim every at in 0..result.size - 1 {
    marks.has(result[at]) or every mark in marks { result[at] < mark }
  }

  // Nobody could start any later, however the others' starts were chosen.
  claim every other: List<Int> {
    if is_in_time(@walks, other, ending) and is_on_marks(other, marks) {
      every at in 0..result.size { other[at] <= result[at] }
    }
  }

  last = @walks.size - 1
  var starts = List.filled(@walks.size, ending - @walks[last].share_of_piece())
  for at in reverse 0..last {
    invariant every start in starts { start >= (at - starts.size) * longest_headway }
    invariant every later in 0..starts.size {
      every earlier in at..later { starts[earlier] + @headways[later][earlier] <= starts[later] }
    }

    invariant every other: List<Int> {
      if is_in_time(@walks, other, ending) and is_on_marks(other, marks) {
        every done in at..starts.size { other[done] <= starts[done] }
      }
    }

    latest = @latest_start(at, starts)
    prove every other: List<Int> {
      if is_in_time(@walks, other, ending) and is_on_marks(other, marks) { other[at] <= latest }
    } by {
      if is_well_spaced(@walks, other) { headways_are_needed(self, other, at) }
    }

    starts[at] = marks.last_where(mark => mark <= latest) else latest
  }

  prove every later in 0..starts.size {
    every earlier in 0..later {
      is_safe_delay(@walks[earlier], @walks[later], starts[later] - starts[earlier])
    }
  } by {
    delay = starts[later] - starts[earlier]
    longer_is_safe(@walks[earlier], @walks[later], @headways[later][earlier], delay)
  }

  starts
}

// The latest that one walker can start without holding up any of those behind.
fn Procession.latest_start(self, earlier: Size, starts: [Int]) -> Int {
  require earlier < @walks.size and starts.size == @walks.size
  claim every later in earlier + 1..starts.size {
    result + @headways[later][earlier] <= starts[later]
  }

  claim result == Int.max_value()
    or any later in earlier + 1..starts.size { result + @headways[later][earlier] == starts[later] }

  var latest = Int.max_value()
  for later in earlier + 1..starts.size {
    latest = min(latest, starts[later] - @headways[later][earlier])
  }

  latest
}

// Each person goes in no sooner than their wait after the one just ahead, and may be much later.
pub spec fn keeps_to(waits: [Int], sent: [Int]) -> Bool {
  sent.size == waits.size and every at in 1..sent.size { sent[at - 1] + waits[at] <= sent[at] }
}

// Nobody bunches up so long as these waits are kept, however late anyone goes in.
pub spec fn are_safe_waits(walks: [Walk], waits: [Int]) -> Bool {
  every sent: List<Int> {
    if keeps_to(waits, sent) { is_well_spaced(walks, sent) }
  }
}

// None of these waits would still be safe if it were a tick shorter.
pub spec fn are_all_needed(walks: [Walk], waits: [Int]) -> Bool {
  every at in 1..waits.size {
    not are_safe_waits(walks, waits[..at] + [waits[at] - 1] + waits[at + 1..])
  }
}

// How long each person has to wait after the one just ahead, who may have been late. The first has
// nobody to wait for.
//
// The headway between those two isn't always enough, since someone further ahead may be slower. So
// this begins with the planned starts, and closes up each space in turn as far as is safe.
pub fn Procession.least_waits(self, starts: [Int]) -> List<Int> {
  proved require is_well_spaced(@walks, starts)
  require starts[starts.size - 1] - starts[0] <= Int.max_value()
  claim never panics
  claim are_safe_waits(@walks, result) and keeps_to(result, starts)
  claim are_all_needed(@walks, result)

  proof spacing_is_headways(self, starts)
  var closed_up: List<Int> = copy starts
  for at in 1..starts.size {
    invariant leaves_headways(self, closed_up) and closed_up[0] == starts[0]
    invariant every next in 1..starts.size {
      closed_up[next] - closed_up[next - 1] <= starts[next] - starts[next - 1]
    }

    invariant every done in 1..at { is_tight(self, closed_up, done) }

    spare = @time_to_spare(at, closed_up)
    spec before = closed_up
    closed_up = closed_up[..at] + closed_up[at..].map(start => start - spare)

    // Only the time between someone ahead of `at` and someone from there on has changed.
    prove every later in 0..starts.size {
      every earlier in 0..later {
        slack(self, closed_up, earlier, later)
          == slack(self, before, earlier, later) - if earlier < at <= later { spare } else { 0 }
      }
    }
  }

  waits =
    List.filled_by(starts.size, at => if at == 0 { 0 } else { closed_up[at] - closed_up[at - 1] })
  proof spaces_are_safe(self, closed_up, waits)
  proof tight_spaces_are_needed(self, closed_up, waits)
  waits
}

// How much sooner one walker and all of those behind could start, if those ahead didn't.
fn Procession.time_to_spare(self, at: Size, starts: [Int]) -> Int {
  proved require 1 <= at < starts.size and leaves_headways(self, starts)
  proved require starts[starts.size - 1] - starts[0] <= Int.max_value()
  claim never panics
  claim result >= 0 and every later in at..starts.size {
    every earlier in 0..at { result <= slack(self, starts, earlier, later) }
  }

  claim any later in at..starts.size {
    any earlier in 0..at { result == slack(self, starts, earlier, later) }
  }

  var spare = starts[at] - starts[0] - @headways[at][0]
  for later in at..starts.size {
    for earlier in 0..at {
      spare = min(spare, starts[later] - starts[earlier] - @headways[later][earlier])
    }
  }

  spare
}

// Any safe starts leave at least the headway between two people.
proof fn headways_are_needed(party: Procession, starts: [Int], earlier: Size) {
  require is_well_spaced(party.walks, starts)
  claim every later in earlier + 1..starts.size {
    starts[earlier] + party.headways[later][earlier] <= starts[later]
  } by {
    spec (delay, least) = (starts[later] - starts[earlier], party.headways[later][earlier])
    if delay < least {
      longer_is_safe(party.walks[earlier], party.walks[later], delay, least - 1)
    }
  }
}

// Timing the last walker as if she started on the last note asks no more and no less of the others
// than that they don't bunch up, and are all in place by then.
pub proof fn waiting_asks_only_that_all_are_in_place(
  ahead: [Walk],
  last: Walk,
  starts: [Int],
  ending: Int,
) {
  require last.waits_for_next_piece and starts.size == ahead.size
  claim is_in_time(ahead + [last], starts + [ending], ending)
    == (is_well_spaced(ahead, starts) and are_in_place(ahead, starts, ending))
}

// What good spacing means for any two people at any moment, in their own terms.
pub proof fn nobody_bunches(walks: [Walk], starts: [Int], earlier: Size, later: Size, now: Int) {
  require is_well_spaced(walks, starts) and earlier < later < walks.size

  spec (leader, follower) = (walks[earlier], walks[later])
  spec (ahead, behind) = (now - starts[earlier], now - starts[later])

  // They come through the door in the agreed order.
  claim starts[earlier] < starts[later]

  // The follower keeps their gap from the end of the train, so never treads on it or overtakes.
  claim if behind >= 0 and not is_settled(leader, ahead) {
    feet_at(follower, behind) + follower.gap <= tail_at(leader, ahead) <= feet_at(leader, ahead)
  }

  // Someone who waits for a clear aisle is never on it with the leader, or with their train.
  claim if follower.waits_for_clear_aisle and behind > 0 and leader.aside > 0 {
    tail_at(leader, ahead) > leader.aisle
  }

  // Someone who waits for the next piece finds the leader in place, with their train drawn in.
  claim if follower.waits_for_next_piece and behind >= 0 { is_settled(leader, ahead) }

  // The front is clear, of the leader and of their train, by the time the follower gets there.
  claim if feet_at(follower, behind) >= follower.aisle
      and leader.aisle == follower.aisle
      and leader.aside > 0 {
    tail_at(leader, ahead) > leader.aisle
  }
}
