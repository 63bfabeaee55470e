import ../helpers { one_phrase, with_chorus, with_first_piece, with_our_song }
import ./examples
import ./music { Passage }

// The bride needs 35 s, so this is the opening, the theme twice, and the close.
fn arranged() -> Plan {
  with_first_piece(examples.blank(), music: [
    Passage { name: "Opening", phrases: [50] },
    Passage { name: "Theme", phrases: [60, 70], most: 2 },
    Passage { name: "Cut", phrases: [900], fewest: 0 },
    Passage { name: "Close", phrases: [40] },
  ]).plan()
}

test "the recording goes back for a repeat, and jumps over a cut" {
  expect splices(arranged(), :first, -20).map(it => (it.at, it.offset, it.length))
    == [(0, 0, 50), (50, 50, 130), (180, 50, 130), (310, 1080, 40)]
}

test "playing from the middle picks up partway through a passage" {
  expect splices(arranged(), :first, 200).map(it => (it.at, it.offset, it.length))
    == [(200, 70, 110), (310, 1080, 40)]
  expect splices(arranged(), :first, 350).is_empty()
}

test "only the chimes that are still to come are heard" {
  expect bells(arranged(), 50).map(it => it.at) == [50]
  expect bells(arranged(), 51).is_empty()
  expect phrase_notes(arranged(), :first, 110).map(it => it.at) == [110, 180, 240, 310]
}

test "the recording is heard in whole passages, as often as they're played" (parts: [Passage; 3]) {
  plan = with_first_piece(examples.blank(), music: parts.map(part => part)).plan()
  var expected = List<Splice>(), at = 0, offset = 0
  for index, part in parts {
    length = part.phrases.sum()
    for _ in 0..plan.first_piece.plays[index] {
      expected.push(Splice { which: :first, at, offset, length })
      at += length
    }

    offset += length
  }

  expect splices(plan, :first, 0) == expected
}

test "each piece plays its own recording, and the break is silent" {
  (chimes, heard) = sounds(with_chorus().plan(), [:first, :hers], 1000)
  expect heard.map(it => (it.which, it.at, it.offset, it.length)) == [
    (:first, 1000, 680, 20), (:hers, 1070, 0, 60), (:hers, 1130, 60, 200), (:hers, 1330, 260, 120),
    (:hers, 1450, 380, 90),
  ]
  expect chimes.map(it => it.at) == [1170]
}

test "notes stand in for just the piece that has no recording" {
  plan = with_chorus(music: one_phrase(300)).plan()
  played = WhichPiece.all.map(recorded => {
    (chimes, heard) = sounds(plan, [recorded], 900)
    (chimes.map(it => it.at), heard.map(it => (it.which, it.at)))
  })

  // Her bell is at 107 s, and her piece begins 7 s after that.
  expect played == [([1070, 1140], [(:first, 900)]), ([1070, 960], [(:hers, 1140)])]
}

test "her recording isn't heard while her music is off" {
  expect sounds(arranged(), [:hers], 0) == sounds(arranged(), [], 0)
}

test "the note for a short last phrase fades before the break" {
  plan = with_first_piece(with_chorus(), music: [Passage { name: "", phrases: [900, 5] }]).plan()
  expect phrase_notes(plan, :first, 0).map(it => (it.at, it.length)) == [(0, 20), (900, 5)]
}

test "a song that begins partway through is heard from that place in its recording" {
  plan = with_our_song(skipped: 4).plan()
  heard = [0, 1070, 1200, 1350].map(from => {
    sounds(plan, [:hers], from).1.map(it => (it.at, it.offset, it.length))
  })

  expect heard == [
    [(1070, 1520, 280), (1350, 1800, 180)],
    [(1070, 1520, 280), (1350, 1800, 180)],
    [(1200, 1650, 150), (1350, 1800, 180)],
    [(1350, 1800, 180)],
  ]
  expect phrase_notes(plan, :hers, 0).map(it => it.at) == [1070, 1210, 1350]
}
