// Each takes 20 s to reach the front, and can follow another like them by 4 s.
const plain = Walk { aisle: 10_000, aside: 4000, pace: 50, train: 0, pause: 0, gap: 2000 }

const piece: Music = [
  Passage { name: "Opening", phrases: [50] },
  Passage { name: "Theme", phrases: [60, 60], most: 3 },
  Passage { name: "Bridge", phrases: [70], fewest: 0 },
]

test "a passage is repeated to make time, and one is cut if it isn't needed" {
  planned = plan([plain, plain], piece, 30, :counted)
  expect planned.plays == [1, 2, 0]
  expect (planned.ending, planned.starts, planned.leftover()) == (290, [50, 90], 20)
}

test "music that's exactly long enough has nothing left over" {
  planned = plan([plain, plain], piece, 0, :counted)
  expect (planned.plays, planned.starts, planned.leftover()) == ([1, 1, 1], [0, 40], 0)
  expect plan([plain, plain], piece, 1, :counted).plays == [1, 2, 0]
}

test "waiting for phrases can take more music" {
  party = [plain, plain, plain]
  expect plan(party, piece, 10, :counted).plays == [1, 2, 0]
  planned = plan(party, piece, 10, :on_phrases)
  expect (planned.plays, planned.starts) == ([1, 2, 1], [50, 110, 160])
  expect planned.entries == :on_phrases
}

test "people are counted in if there's no time for them to wait for phrases" {
  planned = plan(List.filled(8, plain), piece, 0, :on_phrases)
  expect (planned.entries, planned.plays, planned.leftover()) == (:counted, [1, 3, 1], 0)
}

test "music that's too short is all played, and the first people start before it" {
  planned = plan(List.filled(10, plain), piece, 20, :on_phrases)
  expect (planned.plays, planned.starts[0], planned.leftover()) == ([1, 3, 1], -80, -100)
}

test "of two arrangements as long as each other, the one with fewer changes wins" {
  twins: Music = [
    Passage { name: "A", phrases: [100], fewest: 0, most: 2 },
    Passage { name: "B", phrases: [100], fewest: 0, most: 2 },
  ]
  expect plan([plain], twins, 0, :counted).plays == [1, 1]
}

type Few = Int where 0 <= it <= 3
data Guest { pace: Few, train: Few, pause: Few, gap: Few, aside: Few }
data Part { first: Few, second: Few, can_cut: Bool, repeats: Few }

fn Guest.walk(self) -> Walk {
  Walk {
    aisle: 6100,
    aside: 900 + 700 * @aside,
    pace: 45 + 31 * @pace,
    train: 900 * @train,
    pause: 17 * @pause,
    gap: 500 + 800 * @gap,
  }
}

fn Part.passage(self) -> Passage {
  Passage {
    name: "",
    phrases: [20 + 13 * @first, 20 + 29 * @second],
    fewest: if @can_cut { 0 } else { 1 },
    most: 1 + @repeats,
  }
}

// Acts the procession out a step at a time, with none of the planner's arithmetic. It gives the end
// of the train at each tick until that's at the place, or else the feet.
fn act_out(walk: Walk, is_tail: Bool) -> List<Int> {
  var trail = List<Int>(), at = 0, paused = 0
  behind = if is_tail { Int(walk.train) } else { 0 }
  while at - behind < walk.aisle + walk.aside {
    trail.push(at - behind)
    if at < walk.aisle {
      at = min(at + walk.pace, walk.aisle)
    } else if paused < walk.pause {
      paused += 1
    } else {
      at += walk.pace
    }
  }

  trail
}

fn is_crowded(leader: Walk, follower: Walk, delay: Int) -> Bool {
  feet = act_out(follower, false)
  for now, tail in act_out(leader, true) {
    if now < delay { continue }
    if (feet.get(now - delay) else follower.place()) + follower.gap > tail { return true }
  }

  false
}

fn next_chance_after(planned: PiecePlan, start: Int) -> Int {
  if planned.entries == :counted { return start + 1 }
  phrase = planned.phrases.first_where(it => it.start == start) else panic("mid-phrase")
  phrase.start + phrase.length
}

test "a plan holds up when it's acted out" (
  guests: [Guest; 4],
  parts: [Part; 3],
  lead_in: Few,
  preferred: Entries,
) {
  walks = guests.map(guest => guest.walk())
  planned = plan(walks, parts.map(part => part.passage()), 40 * lead_in, preferred)
  starts = planned.starts
  expect act_out(walks[3], false).find(6100) == planned.ending - starts[3]
  for at in 0..3 {
    expect every later in at + 1..4 {
      not is_crowded(walks[at], walks[later], starts[later] - starts[at])
    }

    // Nobody is sent in any earlier than they have to be.
    next_chance = next_chance_after(planned, starts[at])
    expect any later in at + 1..4 {
      next_chance >= starts[later]
        or is_crowded(walks[at], walks[later], starts[later] - next_chance)
    }
  }

  if planned.leftover() < 0 { expect planned.plays == planned.passages.map(it => it.most) }
}

test "music is too short by a tenth of a second only when that's what is missing" {
  // Eight people take 48 s, which is all the music that there is.
  party = List.filled(8, plain)
  expect plan(party, piece, 0, :counted).leftover() == 0
  short = plan(party, piece, 1, :counted)
  expect (short.plays, short.starts[0], short.leftover()) == ([1, 3, 1], 0, -1)
}

test "music that can all be left out is still played" {
  optional: Music = [Passage { name: "Air", phrases: [120], fewest: 0, most: 2 }]
  for entries in Entries.all {
    expect plan([plain, plain], optional, 0, entries).plays == [2]
  }
}

const awaiting = Walk { ..plain, aside: 0, waits_for_next_piece: true }

test "those ahead of someone who waits for the next piece are in place by the last note" {
  // Each is in place 28 s after they enter.
  counted = plan([plain, plain, awaiting], piece, 30, :counted)
  expect (counted.plays, counted.ending, counted.starts[..2]) == ([1, 2, 1], 360, [40, 80])
  expect (counted.leftover(), counted.plays_on(), counted.least_waits) == (10, 0, [0, 40, 280])

  phrased = plan([plain, plain, awaiting], piece, 30, :on_phrases)
  expect (phrased.plays, phrased.ending, phrased.starts[..2]) == ([1, 3, 0], 410, [50, 110])
  expect (phrased.leftover(), phrased.plays_on()) == (20, 20)
}

test "with nobody ahead of someone who waits, a piece only has to cover its lead-in" {
  lengths = [170, 171, 481].map(lead_in => {
    planned = plan([awaiting], piece, lead_in, :on_phrases)
    (planned.ending, planned.leftover(), planned.plays_on())
  })

  expect lengths == [(170, 0, 0), (240, 69, 0), (480, -1, 0)]
}

test "a plan for those ahead of someone who waits holds up when it's acted out" (
  guests: [Guest; 3],
  parts: [Part; 3],
  lead_in: Few,
  preferred: Entries,
) {
  walks = guests.map(guest => guest.walk())
  planned = plan(walks + [awaiting], parts.map(part => part.passage()), 40 * lead_in, preferred)
  starts = planned.starts
  in_place = List.filled_by(3, at => starts[at] + act_out(walks[at], true).size)
  expect planned.plays_on() >= 0 and in_place.max() == planned.ending - planned.plays_on()
  for at in 0..3 {
    expect every later in at + 1..3 {
      not is_crowded(walks[at], walks[later], starts[later] - starts[at])
    }

    // Anyone who went in at their next chance would miss the last note, or be in someone's way.
    next_chance = next_chance_after(planned, starts[at])
    expect in_place[at] + next_chance - starts[at] > planned.ending or any later in at + 1..3 {
      next_chance >= starts[later]
        or is_crowded(walks[at], walks[later], starts[later] - next_chance)
    }
  }
}

test "a skipped passage isn't played, even if the music is too short without it" {
  planned = plan([plain, plain], piece, 30, :counted, skipped: 1)
  expect (planned.plays, planned.starts, planned.leftover()) == ([0, 2, 1], [70, 110], 40)
  short = plan([plain, plain], piece, 30, :counted, skipped: 2)
  expect (short.plays, short.starts, short.leftover()) == ([0, 0, 1], [-170, -130], -200)
}

test "the rest of a piece is planned as if the skipped passages had never been marked" (
  guests: [Guest; 3],
  parts: [Part; 4],
  skipped: Few,
  lead_in: Few,
  preferred: Entries,
) {
  walks = guests.map(guest => guest.walk()) + [each(plain, awaiting)]
  passages: List<Passage> = parts.map(part => part.passage())
  planned = plan(walks, passages, 40 * lead_in, preferred, skipped: skipped)
  rest = plan(walks, passages[skipped..], 40 * lead_in, preferred)
  expect planned.plays == List.filled(skipped, 0) + rest.plays
  expect planned.phrases == rest.phrases.map(it => Phrase { ..it, passage: it.passage + skipped })
  expect (planned.starts, planned.least_waits, planned.ending, planned.entries)
    == (rest.starts, rest.least_waits, rest.ending, rest.entries)
}
