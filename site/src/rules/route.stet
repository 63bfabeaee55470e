// Turns a distance from the door into a position on the floor, going around the corners.
import ./aisle { Aisle, lengths_between }
import ./party { Side }
import ./vector { Vector }

// A straight piece of a route, which begins `from` millimeters past the door.
data Leg { from: Int, start: Vector, direction: Vector }

// The aisle, and then the row of places to one side. Before the door it runs straight back.
pub type Route { legs: List<Leg> }

pub fn Route.new(aisle: Aisle, side: Side) -> Route {
  // Each corner is as far along as the legs before it add up to, and the front is where the plan
  // has it.
  claim result.legs.size == aisle.points.size and every at, leg in result.legs {
    leg.from == lengths_between(aisle.points)[..at].sum()
      and identical(leg.start, aisle.points[at].vector())
  }

  claim result.legs[aisle.points.size - 1].from == aisle.length()

  lengths = lengths_between(aisle.points)
  var legs = List<Leg>(), from = 0
  for at, leg in aisle.legs() {
    invariant legs.size == at and from == lengths[..at].sum()

    // The legs so far are as the claim has them.
    invariant every done, earlier in legs {
      earlier.from == lengths[..done].sum()
        and identical(earlier.start, aisle.points[done].vector())
    }

    legs.push(Leg { from, start: leg.from, direction: leg.direction() })
    from += lengths[at]
  }

  last = aisle.last_leg()
  turn = if side == :right { 1.0 } else { -1.0 }
  legs.push(Leg { from, start: last.to, direction: last.direction().turned_right().times(turn) })
  Route { legs }
}

pub fn Route.position(self, distance: F64) -> Vector {
  leg = @legs.last_where(it => F64(it.from) < distance) else @legs[0]
  leg.start.plus(leg.direction.times(distance - F64(leg.from)))
}

// Which way someone faces. It swings round gradually as they come through a corner.
pub fn Route.heading(self, distance: F64) -> Vector {
  @position(distance - 600.0).toward(@position(distance))
}

// The line between two distances, with each corner that lies between them.
pub fn Route.stretch(self, from: F64, to: F64) -> List<Vector> {
  corners = @legs[1..].filter(leg => from < F64(leg.from) < to).map(leg => leg.start)
  [@position(from)] + corners + [@position(to)]
}

test "a route goes around the corner, and then to the walker's own left or right" {
  bent = Aisle.through([
    aisle.Point { x: 0, y: 3000 },
    aisle.Point { x: 0, y: 0 },
    aisle.Point { x: 5000, y: 0 },
  ])
  (left, right) = (Route(bent, :left), Route(bent, :right))
  expect left.position(-500.0) == Vector { x: 0.0, y: 3500.0 }
  expect left.position(4000.0) == Vector { x: 1000.0, y: 0.0 }
  expect left.position(9000.0) == Vector { x: 5000.0, y: -1000.0 }
  expect right.position(9000.0) == Vector { x: 5000.0, y: 1000.0 }
  expect left.stretch(2000.0, 4000.0).map(it => (it.x, it.y))
    == [(0.0, 1000.0), (0.0, 0.0), (1000.0, 0.0)]
}
