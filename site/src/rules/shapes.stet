// The shapes that the floor plan is drawn with, in millimeters.
import ./aisle { Aisle }
import ./route { Route }
import ./vector { Segment, Vector }
import ./wedding { Wedding }

// The part of the floor that's in view.
pub data Frame { left: F64, top: F64, width: F64, height: F64 }

pub fn Frame.around(points: [Vector], margin: F64) -> Frame {
  var low = copy points[0], high = copy points[0]
  for point in points {
    low = Vector { x: min(low.x, point.x), y: min(low.y, point.y) }
    high = Vector { x: max(high.x, point.x), y: max(high.y, point.y) }
  }

  size = high.minus(low)
  Frame {
    left: low.x - margin,
    top: low.y - margin,
    width: size.x + 2.0 * margin,
    height: size.y + 2.0 * margin,
  }
}

// Takes in the aisle, the pews, everyone's place, and the head of the line outside the door.
pub fn frame_for(wedding: Wedding, margin: F64) -> Frame {
  aisle = wedding.aisle
  last = aisle.last_leg()
  first = aisle.legs()[0]
  outside = first.from.minus(first.direction().times(1000.0))
  doorway = first.direction().turned_right().times(1500.0)
  beyond = [
    outside.plus(doorway),
    outside.minus(doorway),
    last.to.plus(last.direction().times(2400.0)),
  ]
  seats = pews(aisle).flat_map(pew => [pew.from, pew.to])
  Frame.around(aisle.points.map(point => point.vector()) + places(wedding) + seats + beyond, margin)
}

// Millimeters to a pixel, when the frame is fitted into a box of this size.
pub fn Frame.scale(self, width: F64, height: F64) -> F64 { max(@width / width, @height / height) }

// What's at a pixel of such a box, in which the frame is centered.
pub fn Frame.position_at(self, x: F64, y: F64, width: F64, height: F64) -> Vector {
  middle = Vector { x: @left + @width / 2.0, y: @top + @height / 2.0 }
  middle.plus(Vector { x: x - width / 2.0, y: y - height / 2.0 }.times(@scale(width, height)))
}

// A size for lettering that looks the same however much of the floor is in view.
pub fn Frame.em(self) -> F64 { max(@width, @height * 2.2) / 62.0 }

// Where each person ends up.
pub fn places(wedding: Wedding) -> List<Vector> {
  walkers = wedding.party.walkers
  List.filled_by(walkers.size, at => {
    distance = wedding.aisle.length() + wedding.party.aside(at)
    Route(wedding.aisle, walkers[at].side).position(F64(distance))
  })
}

// Pews line the last leg, wherever they aren't in the way of another. They're only scenery.
pub fn pews(aisle: Aisle) -> List<Segment> {
  last = aisle.last_leg()
  legs = aisle.legs()
  var found = List<Segment>()
  for row in 0..40 {
    back = 2400.0 + 1000.0 * F64(row)
    if back > last.length() - 800.0 { break }
    middle = last.to.minus(last.direction().times(back))
    for side in [-1.0, 1.0] {
      outward = last.direction().turned_right().times(side)
      pew = Segment {
        from: middle.plus(outward.times(1500.0)),
        to: middle.plus(outward.times(3000.0)),
      }

      if legs.all(leg => leg.clearance(pew) > 1100.0) { found.push(pew) }
    }
  }

  found
}

// The outline of a train, which flares out from the waist and is rounded off at its very end.
pub fn train_outline(route: Route, tail: F64, feet: F64) -> List<Vector> {
  steps = 48
  widest = min(300.0 + (feet - tail) / 8.0, 620.0)
  var left = List<Vector>(), right = List<Vector>()
  for step in 0..=steps {
    // The steps get shorter toward the end, where the outline curves most.
    part = 1.0 - (1.0 - F64(step) / F64(steps)).powi(2)
    distance = feet - (feet - tail) * part
    half_width = (270.0 + (widest - 270.0) * part) * (1.0 - part.powi(10)).sqrt()
    along = route.position(distance - 700.0).toward(route.position(distance + 700.0))
    outward = along.turned_right().times(half_width)
    left.push(route.position(distance).minus(outward))
    right.push(route.position(distance).plus(outward))
  }

  left + right.reversed()
}

// The text of an SVG `points` attribute.
pub fn points_text(points: [Vector]) -> Text {
  points.map(point => "{whole(point.x)},{whole(point.y)}").join(" ")
}

pub fn whole(value: F64) -> Int { value.round().to_int_clamped() }
