// These go by where people are drawn, on aisles of any shape, and measure with a tape of their own.
import ../helpers { AnyGap, Guest, party_of }
import ./aisle { Aisle, Point }
import ./music { Passage }
import ./party { Side }
import ./piece { Piece }
import ./plan { Plan }
import ./route { Route }
import ./scene { Figure }
import ./shapes
import ./summary
import ./vector { Vector }
import ./walk
import ./wedding { Wedding }

// Each leg is rounded to a millimeter, and there are up to eleven of them.
const rounding = 6.0

type Degrees = Int where -120 <= it <= 120
type Stride = Int where 1001 <= it <= 12_000
data Turn { degrees: Degrees, then: Stride }

// Follows the turns as someone would draw them, leaving out any that the page would refuse.
fn draw_aisle(first: Stride, turns: [Turn]) -> Aisle {
  var points: List<Point> = [Point { x: 0, y: 0 }, Point { x: first, y: 0 }], heading = 0
  for turn in turns {
    angle = F64(heading + turn.degrees).to_radians()
    step = Vector { x: angle.cos(), y: angle.sin() }.times(F64(turn.then))
    next = Point.near(points[points.size - 1].vector().plus(step))
    if aisle.fault_in(points + [next]) is none {
      points.push(next)
      heading += turn.degrees
    }
  }

  Aisle.through(points)
}

fn wedding_on(floor: Aisle, guests: [Guest], gap: AnyGap) -> Wedding {
  // Counting people in sends each as close behind the last as the plan allows.
  Wedding {
    title: "",
    aisle: floor,
    party: party_of(guests),
    first_piece: Piece { name: "", music: [Passage { name: "", phrases: [600] }] },
    gap,
    entries: :counted,
  }
}

// A tape that's pinned at the door and at each corner, and runs on along one row of places.
data Tape { pins: List<Vector>, readings: List<F64> }

fn Tape.new(floor: Aisle, side: Side) -> Tape {
  var pins = floor.points.map(point => point.vector())
  (before, front) = (pins[pins.size - 2], pins[pins.size - 1])
  quarter_turn = (if side == :right { 90.0 } else { -90.0 }).to_radians()
  angle = (front.y - before.y).atan2(front.x - before.x) + quarter_turn
  pins.push(Vector { x: front.x + 50_000.0 * angle.cos(), y: front.y + 50_000.0 * angle.sin() })

  var readings: List<F64> = [0.0]
  for at in 1..pins.size {
    readings.push(readings[at - 1] + apart(pins[at - 1], pins[at]))
  }

  Tape { pins, readings }
}

fn apart(a: Vector, b: Vector) -> F64 { (a.x - b.x).hypot(a.y - b.y) }

fn Tape.front(self) -> F64 { @readings[@readings.size - 2] }

fn Tape.leg_at(self, reading: F64) -> Int { @readings[1..].count(it => it < reading) }

fn Tape.spot(self, reading: F64) -> Vector {
  leg = @leg_at(reading)
  (from, to) = (@pins[leg], @pins[leg + 1])
  part = (reading - @readings[leg]) / (@readings[leg + 1] - @readings[leg])
  Vector { x: from.x + (to.x - from.x) * part, y: from.y + (to.y - from.y) * part }
}

// The least that a gap along the tape can come to in a straight line. That's all of it on one leg,
// and the chord around one corner. Legs that don't meet only leave room to pass.
fn Tape.least_across(self, gap: F64, from: F64, to: F64) -> F64 {
  (first, last) = (@leg_at(from), @leg_at(to))
  if first == last { return gap }
  if first + 1 < last { return 700.0 }
  corner = @pins[last]
  cosine = @pins[first].toward(corner).dot(corner.toward(@pins[last + 1]))
  gap * ((1.0 + cosine) / 2.0).sqrt()
}

// Readings at both ends of a train, at each of its bends, and at every 25 cm between.
fn Tape.along_train(self, figure: Figure) -> List<F64> {
  steps = ((figure.feet - figure.tail) / 250.0).to_int_clamped(0, 40) + 1
  bends = @readings.filter(it => figure.tail < it < figure.feet)
  List.filled_by(steps, step => figure.tail + 250.0 * F64(step)) + bends + [figure.feet]
}

// The ticks around each change in anyone's walk, when people are closest, and others in between.
fn moments(plan: Plan) -> List<Int> {
  span = scene.span_of(plan)
  var found = List.filled_by(25, step => span.from + (span.to - span.from) * step / 24)
  for at, it in plan.walks {
    for tick in [0, it.reaches_front(), it.leaves_front(), it.reaches_place(), it.settles()] {
      found += [plan.starts[at] + tick - 1, plan.starts[at] + tick]
    }
  }

  found
}

fn is_warned_of_crossing(wedding: Wedding, plan: Plan) -> Bool {
  summary.cautions(wedding, plan).any(caution => caution.contains(" runs into "))
}

// How near two people come, counting the whole of both trains.
fn nearest(first: [Vector], second: [Vector]) -> F64 {
  var least = 1e9
  for a in first {
    for b in second { least = min(least, apart(a, b)) }
  }

  least
}

test "people are drawn where the tape puts them, and keep the gap along it" (
  first: Stride,
  turns: [Turn; 10],
  guests: [Guest; 3],
  gap: AnyGap,
) {
  wedding = wedding_on(draw_aisle(first, turns), guests, gap)
  plan = wedding.plan()
  tapes = guests.map(guest => Tape(wedding.aisle, guest.side))
  routes = guests.map(guest => Route(wedding.aisle, guest.side))
  front = tapes[0].front()
  expect (F64(wedding.aisle.length()) - front).abs() < rounding

  for now in moments(plan) {
    figures = scene.figures(plan, F64(now))
    for at, figure in figures {
      (guest, tape, route) = (guests[at], tapes[at], routes[at])
      bends = tape.readings[1..].filter(it => figure.tail + rounding < it < figure.feet - rounding)
      drawn = route.stretch(figure.tail, figure.feet)
      expect apart(drawn[0], tape.spot(figure.tail)) < rounding
      expect apart(drawn[drawn.size - 1], tape.spot(figure.feet)) < rounding
      expect bends.all(bend => drawn.any(point => apart(point, tape.spot(bend)) < 0.001))

      walked = F64(guest.pace * (now - plan.starts[at]))
      if 0.0 <= walked < front - rounding { expect figure.feet == walked }
      if figure.stage != :in_place { expect figure.feet - figure.tail == F64(guest.train) }
      if walked < 0.0 { continue }
      for leader in figures[..at] {
        if leader.stage == :in_place and leader.tail == leader.feet { continue }
        expect leader.tail - figure.feet >= F64(gap)
        if guest.waits { expect leader.tail > front - rounding }
      }
    }
  }

  bride = scene.figures(plan, F64(plan.ending))[2]

  // Only her last leg is rounded.
  expect apart(routes[2].position(bride.feet), tapes[2].spot(front)) < 0.501
}

test "in a straight line, a corner takes no more from the gap than its angle has to" (
  first: Stride,
  turns: [Turn; 4],
  guests: [Guest; 3],
  gap: AnyGap,
) {
  wedding = wedding_on(draw_aisle(first, turns), guests, gap)
  plan = wedding.plan()
  if is_warned_of_crossing(wedding, plan) { return }
  tapes = wedding.party.walkers.map(walker => Tape(wedding.aisle, walker.side))
  routes = wedding.party.walkers.map(walker => Route(wedding.aisle, walker.side))
  for now in moments(plan) {
    figures = scene.figures(plan, F64(now))
    readings = List.filled_by(figures.size, at => tapes[at].along_train(figures[at]))
    spots = List.filled_by(figures.size, at => readings[at].map(it => routes[at].position(it)))
    for later, follower in figures {
      feet = routes[later].position(follower.feet)
      for earlier, leader in figures[..later] {
        // This holds for those in line and in place too. The sharpest corner halves the gap.
        expect nearest(spots[earlier], spots[later]) > min(0.49 * F64(gap), 700.0) - rounding

        has_settled = leader.stage == :in_place and leader.tail == leader.feet
        if follower.stage == :waiting or has_settled { continue }
        for at, reading in readings[earlier] {
          least = tapes[earlier].least_across(F64(gap), follower.feet, reading)
          expect apart(feet, spots[earlier][at]) > least - rounding
        }
      }
    }
  }
}

test "each person's place is marked where they end up" (
  first: Stride,
  turns: [Turn; 2],
  guests: [Guest; 12],
) {
  wedding = wedding_on(draw_aisle(first, turns), guests, 500)
  plan = wedding.plan()
  places = shapes.places(wedding)
  for at, figure in scene.figures(plan, F64(scene.span_of(plan).to)) {
    expect apart(places[at], Tape(wedding.aisle, guests[at].side).spot(figure.feet)) < rounding
    expect places[..at].all(other => apart(other, places[at]) > 799.0)
  }
}

test "there's a warning if the aisle curls back across a train that waits behind the door" {
  curled = draw_aisle(3000, [(90, 2000), (90, 6000), (90, 6000)].map(((degrees, then)) => Turn {
    degrees,
    then,
  }))

  attendant = Guest { pace: 50, train: 0, pause: 0, side: :left, waits: false }
  wedding = wedding_on(curled, [attendant, Guest { ..attendant, train: 4000, waits: true }], 2000)
  plan = wedding.plan()

  // After 26 s the attendant is 3 m behind the door, and the bride's train lies from 0.9 to 4.9 m.
  figures = scene.figures(plan, F64(plan.starts[0] + 260))
  expect Route(curled, :left).position(figures[0].feet) == Vector { x: -3000.0, y: 0.0 }
  expect (figures[1].feet, figures[1].tail) == (-900.0, -4900.0)
  expect is_warned_of_crossing(wedding, plan)
}
