// The aisle is a line of straight legs from the door to the front. Lengths are in millimeters.
import json { Json }
import ./vector { Segment, Vector }

pub const shortest_leg = 1000
pub const longest_aisle = 200_000
pub const most_points = 12

// Two stretches of the aisle have to be this far apart for people to pass on them.
const passing_room = 900.0

// This is the cosine of a turn of a little over 120 degrees.
const sharpest_turn = -0.51

pub type Coordinate = Int where -1_000_000 <= it <= 1_000_000
pub type AisleLength = Int where shortest_leg <= it <= longest_aisle

pub data Point is Json { x: Coordinate, y: Coordinate }

pub fn Point.vector(self) -> Vector { Vector { x: F64(@x), y: F64(@y) } }

// The straight line to another point, to the nearest millimeter. It's worked out in whole numbers,
// since all of the spacing rests on it.
pub fn Point.distance_to(self, other: Point) -> Int {
  // By Pythagoras, the true distance is within half a millimeter of the result.
  spec square = (other.x - @x) * (other.x - @x) + (other.y - @y) * (other.y - @y)
  claim 0 <= result <= 3_000_000 and 4 * square < (2 * result + 1) * (2 * result + 1)
  claim result == 0 or (2 * result - 1) * (2 * result - 1) <= 4 * square
  claim never panics

  (x, y) = (other.x - @x, other.y - @y)
  ((4 * (x * x + y * y)).isqrt() + 1) / 2
}

// The point that's nearest to a position, on a grid whose lines are `step` apart.
pub fn Point.near(position: Vector, step: F64 = 1.0) -> Point {
  Point { x: snapped(position.x, step), y: snapped(position.y, step) }
}

fn snapped(value: F64, step: F64) -> Coordinate {
  ((value / step).round() * step).round().to_int_clamped(-1_000_000, 1_000_000)
}

// Like `Point.near`, but lines up with one of the guides if it's close, so that corners come out
// square even where they're off the grid.
pub fn snap(position: Vector, step: F64, guides: [Point]) -> Point {
  on_grid = Point.near(position, step)
  Point {
    x: guides.last_where(it => (F64(it.x) - position.x).abs() < step * 0.6)?.x else on_grid.x,
    y: guides.last_where(it => (F64(it.y) - position.y).abs() < step * 0.6)?.y else on_grid.y,
  }
}

// Spacing is measured along the aisle, which only keeps people apart if it never meets itself. So
// such shapes are refused.
pub table Fault | message: Str {
  too_few       | "An aisle needs a door and a front."
  too_many      | "An aisle can have up to ten corners."
  cramped       | "That would leave a stretch too short to walk."
  too_long      | "An aisle can be up to 200 m (656 ft) long."
  too_sharp     | "That corner would be too sharp for a train to follow."
  meets_itself  | "The aisle would run into itself there."
}

// The first point is the door, and the last is the front.
pub type Aisle { pub readonly points: List<Point> } where fault_in(points) is none

pub Aisle is Json

pub fn Aisle.through(points: [Point]) -> Aisle fails Fault {
  if fault_in(points) is some(fault) { fail fault }
  Aisle { points }
}

pub fn fault_in(points: [Point]) -> Fault? {
  claim if result is none {
    2 <= points.size <= most_points
      and shortest_leg <= lengths_between(points).sum() <= longest_aisle
  }

  if points.size < 2 { return :too_few }
  if points.size > most_points { return :too_many }
  lengths = lengths_between(points)
  if lengths.any(length => length < shortest_leg) { return :cramped }
  if lengths.sum() > longest_aisle { return :too_long }
  legs = legs_between(points)
  for later in 1..legs.size {
    leg = legs[later]
    if legs[later - 1].direction().dot(leg.direction()) < sharpest_turn { return :too_sharp }
    if legs[..later - 1].any(other => other.clearance(leg) < passing_room) { return :meets_itself }
  }

  none
}

pub fn legs_between(points: [Point]) -> List<Segment> {
  claim result.size == max(points.size - 1, 0)
  claim every at, leg in result {
    identical(leg.from, points[at].vector()) and identical(leg.to, points[at + 1].vector())
  }

  var legs = List<Segment>()
  for end in 1..points.size {
    legs.push(Segment { from: points[end - 1].vector(), to: points[end].vector() })
  }

  legs
}

pub fn lengths_between(points: [Point]) -> List<Int> {
  claim result.size == max(points.size - 1, 0)
  claim every leg, length in result { length == points[leg].distance_to(points[leg + 1]) }

  List.filled_by(max(points.size - 1, 0), leg => points[leg].distance_to(points[leg + 1]))
}

pub fn Aisle.legs(self) -> List<Segment> { legs_between(@points) }

pub fn Aisle.last_leg(self) -> Segment { @legs()[@points.size - 2] }

pub fn Aisle.point_name(self, index: Int) -> Text {
  if index == 0 { return "Door" }
  if index == @points.size - 1 { "Front" } else { "Corner {index}" }
}

// How far it is from the door to the front, going around every corner.
pub fn Aisle.length(self) -> AisleLength {
  claim result
    == range_list(0, @points.size - 1).sum(leg => @points[leg].distance_to(@points[leg + 1]))
  claim never panics

  lengths_between(@points).sum()
}

pub fn Aisle.with_point_moved(self, index: Int, to: Point) -> Aisle fails Fault {
  var points = copy @points
  points[index] = to
  Aisle.through(points)
}

// The new corner is in the middle of the leg, ready to be dragged aside.
pub fn Aisle.with_corner_in(self, leg: Int) -> Aisle fails Fault {
  var points = copy @points
  points.insert(leg + 1, Point.near(points[leg].vector().plus(points[leg + 1].vector()).times(0.5)))
  Aisle.through(points)
}

pub fn Aisle.without_point(self, index: Int) -> Aisle fails Fault {
  var points = copy @points
  _ = points.remove(index)
  Aisle.through(points)
}

// The rest of the aisle moves with the leg's end, so that the other legs keep their lengths.
pub fn Aisle.with_leg_length(self, leg: Int, length: Int) -> Aisle fails Fault {
  (from, stretched) = (@points[leg], @legs()[leg])
  exact = stretched.from.plus(stretched.direction().times(F64(length)))

  // The nearest whole millimeters can be one out, but one of the four points around never is.
  around = [(0.0, 0.0), (0.0, 1.0), (1.0, 0.0), (1.0, 1.0)].map(((x, y)) => Point.near(Vector {
    x: exact.x.floor() + x,
    y: exact.y.floor() + y,
  }))

  end = around.min_by(
    it => ((from.distance_to(it) - length).abs(), it.vector().minus(exact).length())
  ) else panic("there are four")

  shift = end.vector().minus(stretched.to)
  moved = @points[leg + 1..].map(point => Point.near(point.vector().plus(shift)))
  Aisle.through(@points[..=leg] + moved)
}
