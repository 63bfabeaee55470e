import ../helpers {
  bride_alone, example_skipping, one_phrase, with_chorus, with_first_piece, with_our_song,
}
import ./examples
import ./music { Passage }
import ./party { Walker }

// The bride walks alone, and takes 30 s.
fn with_music(passages: List<Passage>) -> Wedding {
  with_first_piece(examples.blank(), music: passages, lead_in: 50)
}

test "repeats and cuts are spelled out" {
  wedding = with_music([
    Passage { name: " ", phrases: [180], most: 2 },
    Passage { name: "Coda", phrases: [400], fewest: 0 },
  ])
  plan = wedding.plan()
  expect arrangement(plan, :first) == "Play Passage 1 twice. Leave out Coda."
  expect leftover(wedding, plan, :first)
    == "1 s of music is left over, and is heard before the first entry."
}

test "a perfect fit has nothing to report" {
  wedding = with_music([Passage { name: "Air", phrases: [350] }])
  expect arrangement(wedding.plan(), :first) == "Play the music as written."
  expect leftover(wedding, wedding.plan(), :first) == "No music is left over."
  expect cautions(wedding, wedding.plan()).is_empty()
}

test "music that's too short says what gives way" {
  tight = with_music([Passage { name: "Air", phrases: [320] }])
  expect leftover(tight, tight.plan(), :first) == "The music is 3 s too short."
  expect cautions(tight, tight.plan())[0].contains("Bride has to enter after only 2 s of it.")
  tiny = with_music([Passage { name: "Air", phrases: [255] }])
  expect cautions(tiny, tiny.plan())[0].contains("enter 4.5 s before the music begins.")
}

test "every number of repeats is spelled out" {
  words = [2, 3, 4, 5, 6].map(count => {
    arrangement(
      with_music([Passage { name: "Air", phrases: [350], fewest: count, most: count }]).plan(),
      :first,
    )
  })

  expect words == ["twice", "3 times", "4 times", "5 times", "6 times"].map(it => "Play Air {it}.")
}

test "being counted in is pointed out only to someone who asked for phrases" {
  // The only phrase begins before the lead-in is over, so nobody can wait for one.
  asked = with_first_piece(examples.example(), music: [Passage { name: "Air", phrases: [3000] }])
  chosen = Wedding { ..asked, entries: :counted }
  expect cautions(asked, asked.plan()).map(it => it.contains("so they’re counted in")) == [true]
  expect cautions(chosen, chosen.plan()).is_empty()
}

fn leftovers(wedding: Wedding) -> List<Text> {
  WhichPiece.all.map(it => leftover(wedding, wedding.plan(), it))
}

const canon_leftover =
  "Canon in D has 3 s left over before the first entry, and 6.7 s after everyone is in place."

const chorus_leftover = "Bridal Chorus has 5 s left over before Eleanor enters."

test "each piece has its own leftover" {
  expect leftovers(with_chorus()) == [canon_leftover, chorus_leftover]
  expect cautions(with_chorus(), with_chorus().plan()).is_empty()
}

test "her piece is named if it's too short, whatever the first has left over" {
  (tight, tiny) = (with_chorus(music: one_phrase(400)), with_chorus(music: one_phrase(300)))
  expect leftovers(tight) == [canon_leftover, "Bridal Chorus is 2 s too short."]
  expect leftovers(tiny) == [canon_leftover, "Bridal Chorus is 12 s too short."]
  expect cautions(tight, tight.plan()) + cautions(tiny, tiny.plan()) == [
    "Bridal Chorus is 2 s too short. Even with all the music that’s allowed, Eleanor has to enter after only 3 s of it. Allow more repeats or quicken the pace.",
    "Bridal Chorus is 12 s too short. Even with all the music that’s allowed, Eleanor has to enter 7 s before the music begins. Allow more repeats or quicken the pace.",
  ]
}

test "the first piece is named if it's too short, whatever hers has left over" {
  wedding = with_first_piece(with_chorus(), music: one_phrase(600))
  expect leftovers(wedding) == ["Canon in D is 18.9 s too short.", chorus_leftover]
  expect cautions(wedding, wedding.plan()) == [
    "Canon in D is 18.9 s too short. Even with all the music that’s allowed, Priya has to enter 13.9 s before the music begins. Allow more repeats, quicken a pace or narrow the gap.",
  ]
}

test "a warning about one piece doesn't hide one about the other" {
  warnings = [600, 3000].map(length => {
    wedding = with_first_piece(with_chorus(music: one_phrase(400)), music: one_phrase(length))
    cautions(wedding, wedding.plan()).map(it => copy it.first_bytes(18))
  })

  expect warnings
    == [["Canon in D is 18.9", "Bridal Chorus is 2"], ["There isn’t enou", "Bridal Chorus is 2"]]
}

test "with nobody ahead of her, the first piece is measured against its lead-in" {
  var wedding = bride_alone(with_chorus())
  expect leftovers(wedding) == ["Canon in D has 57 s left over after its lead-in.", chorus_leftover]
  expect cautions(wedding, wedding.plan()).is_empty()
  wedding.first_piece.music = one_phrase(30)
  expect cautions(wedding, wedding.plan()) == [
    "Canon in D is 2 s too short. Even with all the music that’s allowed, it ends before its lead-in is over. Allow more repeats or shorten the lead-in.",
  ]
}

test "the summary says where the playing begins, and lists no skipped passage as a cut" {
  expect [0, 1, 2].map(skipped => arrangement(example_skipping(passages: skipped).plan(), :first))
    == [
      "Play First theme 3 times.",
      "Begin 0:08.0 into the piece, at First theme. Play First theme twice. Play Famous variation twice.",
      "Begin 0:24.0 into the piece, at Bridge. Play Famous variation twice.",
    ]
  expect WhichPiece.all.map(which => arrangement(with_our_song(skipped: 4).plan(), which)) == [
    "Play First theme 3 times.",
    "Begin 2:32.0 into the piece, at Last chorus. Play the rest as written.",
  ]
}

test "the playing begins later than “Begin at” if that passage is left out" {
  var wedding = bride_alone(example_skipping(passages: 2))
  wedding.party.update(Walker { ..wedding.party.walkers[0], pace: 60 })
  plan = wedding.plan()
  expect arrangement(plan, :first)
    == "Begin 0:32.0 into the piece, at Famous variation. Leave out Bridge."
  expect (plan.starts, plan.ending, plan.first_piece.leftover()) == ([71], 380, 21)
}

test "a first piece that's all skipped or left out begins nowhere" {
  wedding = with_first_piece(
    bride_alone(with_chorus()),
    music: examples.example().first_piece.music[..3],
    lead_in: 0,
    skipped: 2,
  )

  expect arrangement(wedding.plan(), :first) == "Leave out Bridge."
}

test "a piece that's too short suggests beginning earlier, only if it could" {
  (song, canon) = (with_our_song(skipped: 5), example_skipping(passages: 2))
  expect cautions(song, song.plan()) + cautions(canon, canon.plan()) == [
    "Our Song is 24 s too short. Even with all the music that’s allowed, Eleanor has to enter 19 s before the music begins. Allow more repeats or quicken the pace. Or begin earlier in the piece.",
    "Even with all the music that’s allowed, Priya has to enter 6.3 s before the music begins. Allow more repeats, quicken a pace or narrow the gap. Or begin earlier in the piece.",
  ]
  both = with_first_piece(song, music: one_phrase(600))
  expect cautions(both, both.plan()).map(it => it.contains("earlier")) == [false, true]
}
