// The places on the floor where people could meet, though they keep the gap along their route.
import ./plan { Plan }
import ./scene
import ./shapes
import ./vector { Segment }
import ./wedding { Wedding }

// Anything that's nearer than this to where people stand is in their way.
const standing_room = 700.0

// Spacing is measured along the route, so it can't see a row that's laid across an earlier leg.
pub fn places_block_aisle(wedding: Wedding) -> Bool {
  legs = wedding.aisle.legs()
  rows(wedding).any(row => legs[..legs.size - 1].any(leg => leg.clearance(row) < standing_room))
}

// Nor can it see an aisle that curls back behind the door, where people wait with their trains.
pub fn line_is_crossed(wedding: Wedding, plan: Plan) -> Bool {
  legs = wedding.aisle.legs()
  door = legs[0].from
  line = Segment { from: door, to: door.minus(legs[0].direction().times(scene.line_length(plan))) }
  (legs[1..] + rows(wedding)).any(stretch => stretch.clearance(line) < standing_room)
}

// The way from the front to each attendant's place.
fn rows(wedding: Wedding) -> List<Segment> {
  front = wedding.aisle.last_leg().to
  places = shapes.places(wedding)[..wedding.party.walkers.size - 1]
  places.map(place => Segment { from: front, to: place })
}
