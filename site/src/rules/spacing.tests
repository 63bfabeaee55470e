const plain = Walk { aisle: 10_000, aside: 4000, pace: 50, train: 0, pause: 0, gap: 2000 }

test "at the same pace, the wait is the time to walk the gap" { expect headway(plain, plain) == 40 }

test "the gap starts at the end of the leader's train" {
  expect headway(Walk { ..plain, train: 3000 }, plain) == 100
  expect headway(plain, Walk { ..plain, train: 3000 }) == 40
}

test "the leader's pause is added, so that nobody has to stop behind them" {
  expect headway(Walk { ..plain, pause: 50 }, plain) == 90
}

test "a quicker follower is held back until they can't catch up" {
  // The leader is last seen walking at 27.9 s and 13.95 m, and 11.95 m takes the follower 11.95 s.
  expect headway(plain, Walk { ..plain, pace: 100 }) == 160
}

test "a slower follower only waits for the gap to open at the door" {
  expect headway(plain, Walk { ..plain, pace: 25 }) == 40
}

test "nobody waits for someone who has settled, however wide the gap" {
  expect headway(plain, Walk { ..plain, gap: 50_000 }) == plain.settles()
}

test "someone who waits for a clear aisle keeps the gap too" {
  // The leader is off the aisle after 20 s. A gap of 12 m takes another 4 s to open.
  waiter = Walk { ..plain, waits_for_clear_aisle: true }
  expect headway(plain, waiter) == 200
  expect headway(plain, Walk { ..waiter, gap: 12_000 }) == 240
}
