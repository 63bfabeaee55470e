import ./aisle { Aisle, Point }
import ./examples
import ./summary { cautions }

test "a row of places across the aisle is pointed out" {
  corners = [(0, 2000), (9000, 2000), (9000, 0), (3000, 0)]
  doubled_back = Aisle.through(corners.map(((x, y)) => Point { x, y }))
  expect places_block_aisle(Wedding { ..examples.example(), aisle: doubled_back })
  expect not places_block_aisle(examples.example())
}

fn example_on(corners: [(Int, Int)]) -> Wedding {
  Wedding { ..examples.example(), aisle: Aisle.through(corners.map(((x, y)) => Point { x, y })) }
}

test "an aisle or a row of places across the line outside the door is pointed out" {
  // Seven people stand 0.9 m apart with 4.5 m of trains, so the line reaches 10.8 m back.
  near = example_on([(0, 0), (2000, 0), (2000, 6000), (-11_400, 6000), (-11_400, -6000)])
  far = example_on([(0, 0), (2000, 0), (2000, 6000), (-11_600, 6000), (-11_600, -6000)])
  beside = example_on([(0, 0), (9000, 0), (9000, 2000), (-3000, 2000)])
  expect scene.line_length(near.plan()) == 10_800.0
  expect [near, far, beside].map(it => line_is_crossed(it, it.plan())) == [true, false, true]
  expect cautions(beside, beside.plan()).any(it => it.starts_with("The line that waits outside"))
}

test "none of the stock shapes crosses anything" {
  for shape in examples.Shape.all {
    wedding = Wedding { ..examples.example(), aisle: shape.aisle() }
    expect not places_block_aisle(wedding) and not line_is_crossed(wedding, wedding.plan())
  }
}
