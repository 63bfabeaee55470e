fn in_meters(pairs: [(Int, Int)]) -> List<Point> {
  pairs.map(((x, y)) => Point { x: x * 1000, y: y * 1000 })
}

fn aisle(pairs: [(Int, Int)]) -> Aisle { Aisle.through(in_meters(pairs)) }

test "the length goes around the corners" {
  expect aisle([(0, 0), (3, 4)]).length() == 5000
  expect aisle([(0, 4), (0, 0), (3, 0)]).length() == 7000
  expect aisle([(0, 0), (3, 4), (15, 9), (15, 11), (7, 26)]).length() == 37_000
}

test "a distance is rounded to the nearest millimeter, even at the ends of the floor" {
  door = Point { x: 0, y: 0 }
  expect [(0, 0), (1, 1), (-2, 2), (2, -3), (1000, 31), (1000, 32)].map(
    ((x, y)) => door.distance_to(Point { x, y })
  ) == [0, 1, 3, 4, 1000, 1001]
  expect Point { x: -1_000_000, y: 1_000_000 }.distance_to(Point { x: 1_000_000, y: -1_000_000 })
    == 2_828_427
}

// Aisles were once measured this way, and those that were saved then must still be read.
test "a distance is the same as it is in floating point" (from: Point, to: Point) {
  expect F64(from.distance_to(to)) == to.vector().minus(from.vector()).length().round()
}

test "a shape that nobody could process down is refused" {
  expect aisle([(0, 0)]) fails Fault.too_few
  expect aisle([(0, 0), (0, 0)]) fails Fault.cramped
  expect aisle([(0, 0), (201, 0)]) fails Fault.too_long
  expect aisle([(0, 0), (10, 0), (0, 1)]) fails Fault.too_sharp
  expect aisle([(0, 0), (10, 0), (10, 5), (5, 5), (5, -5)]) fails Fault.meets_itself
  expect aisle([(0, 0), (10, 0), (10, 5), (5, 5), (5, 0)]) fails Fault.meets_itself
  expect aisle(List.filled_by(13, i => (i, 0))) fails Fault.too_many
}

test "the longest aisle, and a U with room to pass, are accepted" {
  expect aisle([(0, 0), (200, 0)]).length() == 200_000
  expect aisle([(0, 0), (10, 0), (10, 1), (0, 1)]).length() == 21_000
}

test "a corner can be added, moved and removed" {
  straight = aisle([(0, 0), (8, 0)])
  bent = straight.with_corner_in(0).with_point_moved(1, Point { x: 4000, y: 3000 })
  expect straight.with_corner_in(0).points == in_meters([(0, 0), (4, 0), (8, 0)])
  expect bent.length() == 10_000
  expect bent.without_point(1) == straight
  expect straight.without_point(0) fails Fault.too_few
}

test "stretching one leg leaves the others as they were" {
  stretched = aisle([(0, 4), (0, 0), (3, 0)]).with_leg_length(0, 6000)
  expect stretched.points == in_meters([(0, 4), (0, -2), (3, -2)])
}

test "a saved aisle with a fault can't be read" {
  expect json.try_decode<Aisle>(`{"points":[{"x":0,"y":0},{"x":5000,"y":0}]}`) is not none
  expect json.try_decode<Aisle>(`{"points":[{"x":0,"y":0},{"x":0,"y":0}]}`) is none
}

test "a point lines up with a guide that's near, and otherwise with the grid" {
  guides = [Point { x: 1111, y: 9000 }]
  expect snap(Vector { x: 1200.0, y: 2130.0 }, 250.0, guides) == Point { x: 1111, y: 2250 }
}

test "a slanting leg can be given the least length" {
  expect aisle([(0, 0), (5, 2)]).with_leg_length(0, 1000).length() == 1000
}

type Offset = Int where -20_000 <= it <= 20_000
type Rise = Int where 1000 <= it <= 20_000

test "on any slant, a leg gets just the length that's asked for, and the other keeps its own" (
  across: [Offset; 2],
  down: [Rise; 2],
  wanted: AisleLength,
) {
  corner = Point { x: across[0], y: down[0] }

  // The second leg is steep enough that the corner is never too sharp.
  front = Point { x: across[0] + across[1].clamp(-down[1], down[1]) / 2, y: down[0] + down[1] }
  before = Aisle.through([Point { x: 0, y: 0 }, corner, front])
  for leg in 0..2 {
    var lengths = lengths_between(before.points)
    lengths[leg] = wanted
    if lengths.sum() > longest_aisle {
      expect before.with_leg_length(leg, wanted) fails Fault.too_long
    } else {
      expect lengths_between(before.with_leg_length(leg, wanted).points) == lengths
    }
  }
}
