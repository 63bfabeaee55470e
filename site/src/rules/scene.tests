import ../helpers { bride_alone, one_phrase, with_chorus }
import ./music { Passage }
import ./planner

const attendant = Walk { aisle: 10_000, aside: 2000, pace: 50, train: 1000, pause: 30, gap: 2000 }
const bride = Walk { ..attendant, aside: 0, train: 3000 }

// The attendant starts at 11 s and the bride at 20 s, and the music ends at 40 s.
fn two_walkers() -> Plan {
  Plan(planner.plan([attendant, bride], [Passage { name: "", phrases: [400] }], 0, :counted))
}

test "people wait in line, with room for their trains" {
  expect figures(two_walkers(), 0.0) == [
    Figure { stage: :waiting, feet: -900.0, tail: -1900.0 },
    Figure { stage: :waiting, feet: -2800.0, tail: -5800.0 },
  ]
}

test "the room ahead is measured to the end of the train, even between ticks" {
  expect figures(two_walkers(), 200.5) == [
    Figure { stage: :walking, feet: 4525.0, tail: 3525.0 },
    Figure { stage: :walking, feet: 25.0, tail: -2975.0, room: 3500.0 },
  ]
  expect figures(two_walkers(), 340.0)[1].room == 2000.0
}

test "an attendant goes through each stage" {
  stages = [109.9, 110.0, 309.9, 310.0, 340.0, 379.9, 380.0].map(
    now => figures(two_walkers(), now)[0].stage
  )
  expect stages
    == [:waiting, :walking, :walking, :pausing, :turning_aside, :turning_aside, :in_place]
}

test "the bride stays at the front, with her train down the aisle" {
  expect figures(two_walkers(), 900.0) == [
    Figure { stage: :in_place, feet: 12_000.0, tail: 12_000.0 },
    Figure { stage: :arrived, feet: 10_000.0, tail: 7000.0 },
  ]
}

test "the span covers an early start, and someone who's still moving when the music ends" {
  far = Walk { ..attendant, aside: 5000 }
  early = planner.plan([far, bride], [Passage { name: "", phrases: [250] }], 0, :counted)
  expect span_of(Plan(early)) == Span { from: -40, to: 310 }
  expect span_of(two_walkers()) == Span { from: 0, to: 400 }
}

expect Span { from: -120, to: 610 }.round_times() == [-100, 0, 100, 200, 300, 400, 500, 600]
expect Span { from: 0, to: 9000 }.round_times().size == 8

test "with nobody ahead of her, both pieces' leftovers are in her lane, and a shortfall isn't" {
  var wedding = bride_alone(with_chorus())
  expect leftovers_beside(wedding.plan(), 0)
    == [Span { from: 50, to: 620 }, Span { from: 720, to: 770 }]
  wedding.first_piece.music = one_phrase(30)
  expect leftovers_beside(wedding.plan(), 0) == [Span { from: 130, to: 180 }]
}
