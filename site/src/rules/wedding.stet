// Everything that someone enters. The plan is worked out from it.
import json { Json }
import ./aisle { Aisle }
import ./party { Party }
import ./piece { Piece, WhichPiece }
import ./plan { BreakLength, Plan }
import ./planner { Entries }
import ./procession { keeps_to, nobody_bunches }
import ./spacing { is_safe_delay }
import ./units { Units }
import ./walk { Walk, feet_at, has_left_aisle, is_settled, tail_at }

pub const least_gap = 500
pub const most_gap = 20_000

// It belongs to whoever walks last, and follows the first piece after a break.
pub data OwnMusic is Json { piece: Piece, break_length: BreakLength = 50 }

pub data Wedding {
  title: Text,
  aisle: Aisle,
  party: Party,
  first_piece: Piece,
  own_music: OwnMusic? = none,
  gap: Int where least_gap <= it <= most_gap = 2500,
  entries: Entries = :on_phrases,
  units: Units = :metric,
}

pub fn Wedding.pieces(self) -> List<Piece> {
  if @own_music is some(own) { [@first_piece, own.piece] } else { [@first_piece] }
}

pub fn Wedding.piece(self, which: WhichPiece) -> read Piece? {
  match which {
    :first => @first_piece
    :hers => @own_music?.piece
  }
}

pub fn Wedding.set_piece(edit self, which: WhichPiece, changed: Piece) {
  require @piece(which) is not none
  claim every other: WhichPiece {
    @piece(other) == if other == which { some(changed) } else { (old self).piece(other) }
  }

  if which == :first {
    @first_piece = changed
  } else if edit @own_music is some(own) {
    own.piece = changed
  }
}

pub fn Wedding.walks(self) -> List<Walk> {
  @party.walks(@aisle.length(), @gap, @own_music is not none)
}

// The plan has a walk and a start for each person, in the agreed order.
pub fn Wedding.plan(self) -> Plan {
  claim terminates

  // The only recursion goes one call deeper for each passage.
  claim never panics except ["deep recursion"]

  claim result.walks == @walks()
  claim result.own_music?.break_length == @own_music?.break_length
  claim every which: WhichPiece { result.has(which) == (@piece(which) is not none) }
  claim every which: WhichPiece {
    if @piece(which) is some(piece) {
      played = result.played(which)
      played.passages == piece.music
        and played.lead_in == piece.lead_in
        and played.skipped == piece.skipped
        and planner.takes_least_music(played)
        and planner.is_short_only_if_forced(played)
    }
  }

  claim planner.enters_as_asked(result.first_piece, @entries)

  // The last walker's last step down the whole of the aisle is taken on the last note.
  spec last = @party.walkers.size - 1
  claim {
    (pace, time) = (@party.walkers[last].pace, result.ending - result.starts[last])
    pace * (time - 1) < @aisle.length() <= pace * time
  }

  claim every later in 0..=last {
    every earlier in 0..later {
      every now: Int {
        are_kept_apart(self, result.walks, result.starts, earlier, later, now)
      }
    }
  }

  first = @first_piece.plan(@walks(), @entries)
  made = if @own_music is some(own) {
    alone = [first.walks[first.walks.size - 1].alone()]
    Plan.joined(first, own.break_length, own.piece.plan(alone, :counted))
  } else {
    Plan(first)
  }

  prove every later in 0..=last {
    every earlier in 0..later {
      every now: Int {
        are_kept_apart(self, made.walks, made.starts, earlier, later, now)
      }
    }
  } by {
    nobody_bunches(made.walks, made.starts, earlier, later, now)
  }

  made
}

// However late anyone goes in, a doorkeeper who keeps to the least waits keeps to all that was
// entered.
pub proof fn late_people_are_kept_apart(
  wedding: Wedding,
  made: Plan,
  sent: List<Int>,
  earlier: Size,
  later: Size,
  now: Int,
) {
  require made.walks == wedding.walks()
  require keeps_to(made.least_waits, sent) and earlier < later < wedding.party.walkers.size
  claim are_kept_apart(wedding, made.walks, sent, earlier, later, now)

  nobody_bunches(made.walks, sent, earlier, later, now)
}

// What good starts mean for any two people at any moment, in terms of what was entered for them.
pub spec fn are_kept_apart(
  wedding: Wedding,
  walks: [Walk],
  starts: [Int],
  earlier: Int,
  later: Int,
  now: Int,
) -> Bool {
  require 0 <= earlier < later < walks.size and walks.size == wedding.party.walkers.size
  require starts.size == walks.size

  (leader, ahead) = (walks[earlier], now - starts[earlier])
  (follower, behind) = (walks[later], now - starts[later])
  train = wedding.party.walkers[earlier].train

  // Until the leader is at their place, the whole train and the whole gap lie between the two.
  is_behind_train = if behind >= 0 and feet_at(leader, ahead) < leader.aisle + leader.aside {
    feet_at(follower, behind) + wedding.gap + train <= feet_at(leader, ahead)
  }

  // The gap is still kept while the train is being drawn in.
  keeps_gap = if behind >= 0 and not is_settled(leader, ahead) {
    feet_at(follower, behind) + wedding.gap <= tail_at(leader, ahead)
  }

  // Someone who waits for a clear aisle is never on it with anyone ahead, or with their train.
  has_waited = if wedding.party.walkers[later].waits_for_clear_aisle and behind > 0 {
    tail_at(leader, ahead) > leader.aisle
  }

  // With her own music, the last walker isn't through the door until everyone ahead is in place.
  finds_in_place = if wedding.own_music is not none and later == walks.size - 1 and behind >= 0 {
    is_settled(leader, ahead)
  }

  ahead > behind and is_behind_train and keeps_gap and has_waited and finds_in_place
}

// All that was entered asks of two people, if one starts `delay` ticks after the other.
spec fn is_as_entered(
  wedding: Wedding,
  walks: [Walk],
  earlier: Int,
  later: Int,
  delay: Int,
) -> Bool {
  require 0 <= earlier < later < walks.size and walks.size == wedding.party.walkers.size

  (leader, follower) = (walks[earlier], walks[later])
  has_waited = if wedding.party.walkers[later].waits_for_clear_aisle {
    has_left_aisle(leader, delay)
  }

  finds_in_place = if wedding.own_music is not none and later == walks.size - 1 {
    is_settled(leader, delay)
  }

  delay >= 1 and has_waited and finds_in_place and every now: Int {
    now < delay
      or is_settled(leader, now)
      or feet_at(follower, now - delay) + wedding.gap <= tail_at(leader, now)
  }
}

// The planner's claims are about "safe" starts. Those are just the ones that keep to what was
// entered, so nobody is held back, and no music is called too short, by a rule that nobody asked
// for.
pub proof fn safe_is_as_entered(wedding: Wedding, earlier: Size, later: Size, delay: Int) {
  require earlier < later < wedding.party.walkers.size

  spec walks = wedding.walks()
  spec is_safe = is_safe_delay(walks[earlier], walks[later], delay)
  claim if is_safe { is_as_entered(wedding, walks, earlier, later, delay) }
  claim if is_as_entered(wedding, walks, earlier, later, delay) { is_safe }
}
