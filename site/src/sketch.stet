// A new aisle while it's being drawn. It isn't part of the wedding until it's finished.
import ./rules/aisle { Fault, Point, fault_in }

pub var is_open = false
pub var points = List<Point>()

// Why the last point wasn't placed.
pub var refusal: Fault? = none

pub fn begin() {
  @is_open = true
  @points = []
  @refusal = none
}

pub fn close() { @is_open = false }

pub fn place(point: Point) {
  @refusal = if @points.is_empty() { none } else { fault_in(@points + [point]) }
  if @refusal is none { @points.push(point) }
}

pub fn take_back() {
  _ = @points.pop()
  @refusal = none
}
