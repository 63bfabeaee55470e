// How long one person has to wait after another, so as never to bunch up behind them.
import ./walk { Walk, feet_at, has_left_aisle, is_settled, tail_at }

// The rule of spacing, `now` ticks after the leader has started. From when the follower steps
// through the door until the leader has settled, the follower is a whole gap behind the end of the
// leader's train.
pub spec fn has_room(leader: Walk, follower: Walk, delay: Int, now: Int) -> Bool {
  now < delay
    or is_settled(leader, now)
    or feet_at(follower, now - delay) + follower.gap <= tail_at(leader, now)
}

// A follower who starts `delay` ticks after the leader has room for the whole of the walk, and
// finds the aisle clear, or the leader in place, if they're to wait for that.
pub spec fn is_safe_delay(leader: Walk, follower: Walk, delay: Int) -> Bool {
  has_waited = if follower.waits_for_clear_aisle { has_left_aisle(leader, delay) }
  finds_in_place = if follower.waits_for_next_piece { is_settled(leader, delay) }
  delay >= 1
    and has_waited
    and finds_in_place
    and every now in 1..leader.settles() { has_room(leader, follower, delay, now) }
}

// The shortest safe delay. It plays the leader's walk through, and holds the follower back by
// another tick whenever they'd be too close.
pub fn headway(leader: Walk, follower: Walk) -> Int {
  claim is_safe_delay(leader, follower, result)
  claim not is_safe_delay(leader, follower, result - 1)
  claim result <= leader.settles()
  claim never panics

  if follower.waits_for_next_piece { return leader.settles() }
  var delay = if follower.waits_for_clear_aisle { leader.clears_aisle() } else { 1 }
  for now in 1..leader.settles() {
    invariant delay >= 1 and not is_safe_delay(leader, follower, delay - 1)
    invariant if follower.waits_for_clear_aisle { has_left_aisle(leader, delay) }
    invariant every past in 1..now { has_room(leader, follower, delay, past) }

    room = leader.tail(now) - follower.gap
    while now >= delay and follower.feet(now - delay) > room {
      invariant delay >= 1 and not is_safe_delay(leader, follower, delay - 1)
      invariant if follower.waits_for_clear_aisle { has_left_aisle(leader, delay) }

      delay += 1
    }
  }

  delay
}

// Nobody ever walks backward, so starting later only leaves more room.
pub proof fn longer_is_safe(leader: Walk, follower: Walk, safe: Int, delay: Int) {
  require is_safe_delay(leader, follower, safe) and delay >= safe
  claim is_safe_delay(leader, follower, delay)
}
