// Positions and directions on the floor. As on the screen, y grows downward.

pub data Vector { x: F64, y: F64 }

pub fn Vector.plus(self, other: Vector) -> Vector { Vector { x: @x + other.x, y: @y + other.y } }

pub fn Vector.minus(self, other: Vector) -> Vector { Vector { x: @x - other.x, y: @y - other.y } }

pub fn Vector.times(self, factor: F64) -> Vector { Vector { x: @x * factor, y: @y * factor } }

pub fn Vector.dot(self, other: Vector) -> F64 { @x * other.x + @y * other.y }

pub fn Vector.length(self) -> F64 { @dot(self).sqrt() }

// The direction from here to another position, with a length of 1.
pub fn Vector.toward(self, other: Vector) -> Vector {
  step = other.minus(self)
  step.times(1.0 / step.length())
}

// What's on the right hand of someone who faces this way.
pub fn Vector.turned_right(self) -> Vector { Vector { x: 0.0 - @y, y: @x } }

pub data Segment { from: Vector, to: Vector }

pub fn Segment.direction(self) -> Vector { @from.toward(@to) }

pub fn Segment.length(self) -> F64 { @to.minus(@from).length() }

pub fn Segment.distance_to(self, point: Vector) -> F64 {
  along = point.minus(@from).dot(@direction()).clamp(0.0, @length())
  point.minus(@from.plus(@direction().times(along))).length()
}

// How near two segments come to each other, which is 0 if they cross.
pub fn Segment.clearance(self, other: Segment) -> F64 {
  if @divides(other) and other.divides(self) { return 0.0 }
  min(
    min(@distance_to(other.from), @distance_to(other.to)),
    min(other.distance_to(@from), other.distance_to(@to)),
  )
}

// Whether the other segment's ends are on opposite sides of this one's line.
fn Segment.divides(self, other: Segment) -> Bool {
  across = @to.minus(@from).turned_right()
  across.dot(other.from.minus(@from)) * across.dot(other.to.minus(@from)) < 0.0
}
