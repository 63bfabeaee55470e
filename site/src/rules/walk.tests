// Ten meters at half a meter a second, three seconds at the front, and two meters to the side.
const sample = Walk { aisle: 10_000, aside: 2000, pace: 50, train: 1500, pause: 30, gap: 2000 }

test "a walk has its stages" {
  expect sample.reaches_front() == 200
  expect sample.leaves_front() == 230
  expect sample.reaches_place() == 270
  expect sample.settles() == 300
}

test "the feet wait at the front, and stop at the place" {
  expect [0, 100, 200, 230, 240, 270, 999].map(tick => sample.feet(tick))
    == [0, 5000, 10_000, 10_000, 10_500, 12_000, 12_000]
}

test "the train follows, lies still during the pause, and is drawn in at the end" {
  expect [0, 100, 200, 230, 270, 300, 999].map(tick => sample.tail(tick))
    == [-1500, 3500, 8500, 8500, 10_500, 12_000, 12_000]
}

test "a last short step doesn't overshoot the front" {
  uneven = Walk { ..sample, pace: 70 }
  expect uneven.reaches_front() == 143
  expect (uneven.feet(142), uneven.feet(143)) == (9940, 10_000)
}
