// Each takes 20 s to reach the front, and can follow another like them by 4 s.
const plain = Walk { aisle: 10_000, aside: 4000, pace: 50, train: 0, pause: 0, gap: 2000 }

test "starts are counted back from the ending" {
  party = Procession([plain, Walk { ..plain, pause: 30 }, plain])
  expect party.starts(600, []) == [290, 330, 400]
}

test "someone who walks alone starts a walk's length before the ending" {
  expect Procession([plain]).starts(150, [0, 100]) == [-50]
}

test "all but the last walker move back to a mark, if there's one before them" {
  party = Procession([plain, plain, plain, plain])
  expect party.starts(600, [300, 360, 390]) == [260, 300, 360, 400]
}

test "a long train holds up the next walker but one" {
  // The second walker has a place beside the front, and so is soon out of the way.
  first = Walk { ..plain, aside: 8000, train: 3000 }
  second = Walk { ..plain, aside: 500, gap: 500 }
  third = Walk { ..plain, aside: 7000, pace: 100, gap: 500 }
  starts = Procession([first, second, third]).starts(1000, [])
  expect starts[2] - starts[0] == headway(first, third)
  expect headway(first, third) > headway(first, second) + headway(second, third)
}
