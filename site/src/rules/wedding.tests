import ../helpers { AnyGap, Guest, party_of, with_first_piece }
import ./cues
import ./examples { Shape }
import ./music { Passage, PhraseLength }
import ./planner { LeadIn }
import ./route { Route }
import ./saved_wedding
import ./scene
import ./shapes
import ./summary

data Part { length: PhraseLength, can_cut: Bool, can_repeat: Bool }

fn Part.passage(self) -> Passage {
  Passage {
    name: "",
    phrases: [@length, 80],
    fewest: if @can_cut { 0 } else { 1 },
    most: if @can_repeat { 3 } else { 1 },
  }
}

data Own { parts: [Part; 2], lead_in: LeadIn, break_length: BreakLength }

fn Own.added_to(self, wedding: Wedding) -> Wedding {
  piece = Piece { name: "", music: @parts.map(part => part.passage()), lead_in: @lead_in }
  Wedding { ..wedding, own_music: OwnMusic { piece, break_length: @break_length } }
}

fn wedding_of(shape: Shape, guests: [Guest], parts: [Part], gap: AnyGap) -> Wedding {
  first_piece = Piece { name: "", music: parts.map(part => part.passage()) }
  Wedding { title: "", aisle: shape.aisle(), party: party_of(guests), first_piece, gap }
}

// This goes by where people are drawn, and so checks the route and the places as well as the times.
test "on the floor, nobody is ever on top of anyone else or their train" (
  shape: Shape,
  guests: [Guest; 4],
  parts: [Part; 2],
  gap: AnyGap,
) {
  wedding = wedding_of(shape, guests, parts, gap)
  plan = wedding.plan()
  span = scene.span_of(plan)
  routes = guests.map(guest => Route(wedding.aisle, guest.side))
  for step in 0..=150 {
    figures = scene.figures(plan, F64(span.from) + F64((span.to - span.from) * step) / 150.0)
    for later, follower in figures {
      feet = routes[later].position(follower.feet)
      for earlier, leader in figures[..later] {
        for part in routes[earlier].stretch(leader.tail, leader.feet) {
          // Half a meter around a right angle is 0.35 m in a straight line.
          expect part.minus(feet).length() > 350.0
        }
      }
    }
  }
}

// Watches every tick of a procession in which people go in at these times.
fn goes_well(wedding: Wedding, sent: [Int]) -> Bool {
  walks = wedding.walks()
  for later, follower in walks {
    for earlier, leader in walks[..later] {
      delay = sent[later] - sent[earlier]
      is_clear = delay >= leader.leaves_front() and leader.tail(delay) >= leader.aisle
      if delay <= 0 or (follower.waits_for_clear_aisle and not is_clear) { return false }
      has_own_music = wedding.own_music is not none and later == walks.size - 1
      if has_own_music and leader.tail(delay) < leader.place() { return false }
      for now in delay..leader.settles() {
        if leader.tail(now) - follower.feet(now - delay) < wedding.gap { return false }
      }
    }
  }

  true
}

// The doorkeeper goes by the plan, but never sooner than the waits, and some people aren't ready.
fn send_in(plan: Plan, lateness: [Int]) -> List<Int> {
  var sent = List<Int>()
  for at, start in plan.starts {
    ready = start + lateness[at]
    sent.push(if at == 0 { ready } else { max(ready, sent[at - 1] + plan.least_waits[at]) })
  }

  sent
}

test "the least waits keep everyone apart whoever is late, and hold back nobody who's on time" (
  shape: Shape,
  guests: [Guest; 5],
  parts: [Part; 2],
  gap: AnyGap,
  lateness: [u16; 5],
  own: Own,
) {
  wedding =
    each(wedding_of(shape, guests, parts, gap), own.added_to(wedding_of(shape, guests, parts, gap)))
  plan = wedding.plan()
  expect goes_well(wedding, send_in(plan, lateness.map(ticks => Int(ticks))))
  expect send_in(plan, [0; 5]) == plan.starts
}

test "no least wait could be a tenth of a second shorter" (
  shape: Shape,
  guests: [Guest; 5],
  parts: [Part; 2],
  gap: AnyGap,
  own: Own,
) {
  wedding =
    each(wedding_of(shape, guests, parts, gap), own.added_to(wedding_of(shape, guests, parts, gap)))
  waits = wedding.plan().least_waits
  sent = List.filled_by(5, at => waits[..=at].sum())
  expect goes_well(wedding, sent)
  for hurried in 1..5 {
    hasty = List.filled_by(5, at => if at < hurried { sent[at] } else { sent[at] - 1 })
    expect not goes_well(wedding, hasty)
  }
}

test "when Maya is 5 s late, Theo is held, and those behind him go on time" {
  wedding = examples.example()
  sent = send_in(wedding.plan(), [0, 0, 0, 50, 0, 0, 0])
  expect sent == [80, 160, 240, 370, 518, 560, 650]
  expect goes_well(wedding, sent)
}

test "a least wait allows for someone quick who's further behind" {
  // Bo alone would need only 22 s, but Cy would then come too close to Ann.
  ann = Guest { pace: 30, train: 0, pause: 50, side: :right, waits: false }
  bo = Guest { ..ann, pace: 50, pause: 0 }
  guests = [ann, bo, Guest { ..bo, pace: 200, side: :left }, Guest { ..bo, side: :left }, bo]
  wedding = Wedding {
    ..wedding_of(:straight, guests, [Part { length: 80, can_cut: false, can_repeat: false }], 500),
    aisle: Aisle.through([aisle.Point { x: 0, y: 0 }, aisle.Point { x: 10_000, y: 0 }]),
    first_piece: Piece { name: "", music: [Passage { name: "", phrases: [1200] }] },
    entries: :counted,
  }

  plan = wedding.plan()
  expect plan.least_waits == [0, 226, 173, 3, 10]
  expect spacing.headway(plan.walks[0], plan.walks[1]) == 220
}

test "any wedding reads back from its file, and has a cue for each person" (
  shape: Shape,
  guests: [Guest; 3],
  parts: [Part; 3],
  gap: AnyGap,
) {
  wedding = wedding_of(shape, guests, parts, gap)
  plan = wedding.plan()
  expect saved_wedding.read(saved_wedding.write(wedding)) == wedding
  expect cues.for_the_door(wedding, plan).map(cue => cue.who)
    == ["Walker 1", "Walker 2", "Walker 3"]
  expect cues.for_the_musician(wedding, plan, :first).size
    == plan.first_piece.plays.sum(count => Int(count))
  expect shapes.frame_for(wedding, 0.0).em() > 0.0
}

test "someone who waits for a clear aisle waits for the last of the train ahead" {
  // The first takes 30 s, pauses for 2 s, and has the 3 m of train off the aisle in another 6 s.
  first = Guest { pace: 50, train: 3000, pause: 20, side: :left, waits: false }
  second = Guest { ..first, train: 0, waits: true }
  parts = [Part { length: 1000, can_cut: false, can_repeat: false }]
  wedding = Wedding { ..wedding_of(:straight, [first, second], parts, 500), entries: :counted }
  expect wedding.plan().starts == [400, 780]
}

test "someone who waits for a clear aisle isn't held once it's clear" {
  // The first is off the aisle after 50 s. The second is three times as quick, but is still far
  // from the front when the first is in place. The last needs 2.8 s for the gap, and 30 s to walk.
  slow = Guest { pace: 30, train: 0, pause: 0, side: :left, waits: false }
  quick = Guest { ..slow, pace: 90, waits: true }
  last = Guest { ..slow, pace: 50 }
  parts = [Part { length: 798, can_cut: false, can_repeat: false }]
  wedding = Wedding {
    ..with_first_piece(wedding_of(:straight, [slow, quick, last], parts, 2500), lead_in: 50),
    entries: :counted,
  }

  expect wedding.plan().starts == [50, 550, 578]
  expect summary.leftover(wedding, wedding.plan(), :first) == "No music is left over."
}

// The cues aren't proved free of panics, and the largest numbers are the likeliest to cause one.
test "a wedding with everything at its limit is planned, and has its cues" {
  set_time_limit(120s)
  slowest = Guest { pace: 20, train: 10_000, pause: 1200, side: :left, waits: true }
  passage = Passage { name: "", phrases: List.filled(32, 6000), fewest: 6, most: 6 }
  music = List.filled(15, passage) + [Passage { ..passage, fewest: 0 }]
  piece = Piece { name: "", music, lead_in: 1200 }
  wedding = Wedding {
    ..wedding_of(
      :straight,
      List.filled(30, slowest),
      [Part { length: 80, can_cut: false, can_repeat: false }],
      most_gap,
    ),
    aisle: Aisle.through([
      aisle.Point { x: 800_000, y: 1_000_000 },
      aisle.Point { x: 1_000_000, y: 1_000_000 },
    ]),
    first_piece: piece,
  }

  // The last passage can be spared, and the bride takes 1,000 s over the 200 m.
  plan = wedding.plan()
  expect (plan.ending, plan.starts[29]) == (15 * 6 * 32 * 6000, plan.ending - 10_000)
  expect cues.for_the_door(wedding, plan).size == 30
  expect cues.for_the_musician(wedding, plan, :first).size == 90
  expect summary.cautions(wedding, plan).is_empty()

  doubled = Wedding { ..wedding, own_music: OwnMusic { piece, break_length: 1200 } }
  longest = doubled.plan()
  expect (longest.ending, longest.starts[29]) == (2 * plan.ending + 1200, longest.ending - 10_000)
  expect cues.for_the_door(doubled, longest).size == 30
  expect WhichPiece.all.map(it => cues.for_the_musician(doubled, longest, it).size) == [90, 90]
  expect summary.cautions(doubled, longest).is_empty()
}
