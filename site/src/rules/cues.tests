import ../helpers { bride_alone, one_phrase, with_chorus, with_first_piece }
import ./examples
import ./music { Passage, PhraseLength }
import ./party { Party, Walker }
import ./piece { Piece }
import ./planner
import ./wedding { OwnMusic }

// The aisle is 15 m, and everyone takes 30 s over it. Each can follow the one before by 5 s.
fn trio(passages: List<Passage>) -> Wedding {
  names = ["Ann", "Bo", "Cy"]
  party = Party(List.filled_by(3, id => Walker { id, name: names[id], pace: 50, pause: 0 }))
  Wedding {
    ..examples.blank(),
    party,
    first_piece: Piece { name: "", music: passages, lead_in: 0 },
  }
}

test "people who enter before the music are counted from each other" {
  wedding = trio([Passage { name: "Air", phrases: [200, 120] }])
  expect for_the_door(wedding, wedding.plan())
      .map(cue => [cue.time, cue.listen_for.text(), cue.send])
    == [
      ["−0:08.0", "No music yet", "8 s before the first note"],
      ["−0:03.0", "No music yet", "5 s after Ann"],
      ["0:02.0", "Air, phrase 1", "2 s after it begins"],
    ]
  expect opening(wedding, wedding.plan(), :first)
    == "Begin 8 s after Ann enters. Play the music as written."
}

test "the musician is told of cuts at the start, in the middle and at the end" {
  spare = Passage { name: "Spare", phrases: [900], fewest: 0 }
  wedding = trio([
    Passage { ..spare, name: "Intro" },
    Passage { name: "Air", phrases: [50, 50] },
    spare,
    Passage { name: "Hymn", phrases: [300] },
    Passage { ..spare, name: "Coda" },
  ])
  expect opening(wedding, wedding.plan(), :first)
    == "Begin as Ann enters. Leave out Intro. Leave out Spare. Leave out Coda."
  expect for_the_musician(wedding, wedding.plan(), :first)
      .map(cue => [cue.play, cue.entering, cue.then])
    == [
      ["Air", "Ann at 0:00.0, Bo at 0:05.0", "Cut to Hymn"],
      ["Hymn", "Cy at 0:10.0", "End at 0:40.0, as Cy reaches the front"],
    ]
}

test "someone who waits for a clear aisle sees that it's clear" {
  var wedding = trio([Passage { name: "Air", phrases: [900] }])
  wedding.party.update(Walker { id: 2, name: "Cy", waits_for_clear_aisle: true })
  expect for_the_door(wedding, wedding.plan())[2].ahead
    == "No one and no train in the aisle. Wait for that."
}

test "a fifth and a sixth time through are on both sheets" {
  wedding = trio([Passage { name: "Round", phrases: [30, 20], fewest: 6, most: 6 }])
  expect for_the_musician(wedding, wedding.plan(), :first)[3..]
      .map(cue => [cue.play, cue.time, cue.then])
    == [
      ["Round (4th time)", "0:15.0", "Repeat"],
      ["Round (5th time)", "0:20.0", "Repeat"],
      ["Round (6th time)", "0:25.0", "End at 0:30.0, as Cy reaches the front"],
    ]

  // The music takes 150 s, so Cy sets off as the fifth time through has 5 s to go.
  long = trio([Passage { name: "Round", phrases: [150, 100], fewest: 6, most: 6 }])
  expect for_the_door(long, long.plan()).map(cue => [cue.listen_for.text(), cue.send]) == [
    ["Round (5th time), phrase 1", "As it begins"],
    ["Round (5th time), phrase 2", "As it begins"],
    ["Round (5th time), phrase 2", "5 s after it begins"],
  ]
}

type Few = Int where 0 <= it <= 5
data Part { first: Few, second: Few?, fewest: Few, extra: Few }

const part_names: List<Text> = ["Air", "Ballad", "Canon", "Dance", "Elegy", "Fugue"]

fn Part.passage(self, name: Str) -> Passage {
  var phrases: List<PhraseLength> = [11 + 17 * @first]
  if @second is some(second) { phrases.push(20 + 9 * second) }
  Passage { name, phrases, fewest: @fewest, most: min(max(@fewest, 1) + @extra, 6) }
}

fn ticks_in(words: Str) -> Int {
  (whole, tenths) = words.cut(' ').0.cut('.')
  10 * (whole.to_int() else panic("no time in {words}")) + ((tenths else "0").to_int() else 0)
}

// Plays from the marks and the words on the musician's sheet, and nothing else. It gives what each
// phrase would be called at the door and when it begins, and then when the music ends.
fn play_from(sheet: [MusicCue], passages: [Passage], first_note: Int = 0) -> (Map<Text, Int>, Int) {
  var begins = Map<Text, Int>(), now = first_note, round = 0
  var at = passages.find_where(it => sheet[0].play.starts_with(it.name)) else panic("no passage")
  for row, cue in sheet {
    passage = passages[at]
    called = if round == 0 and cue.then != "Repeat" {
      passage.name
    } else {
      "{passage.name} ({["1st", "2nd", "3rd", "4th", "5th", "6th"][round]} time)"
    }

    expect (cue.play, cue.time) == (called, clock(now))
    expect ticks_in(cue.length) == passage.phrases.sum()
    for index, length in passage.phrases {
      begins[if passage.phrases.size == 1 { called } else { "{called}, phrase {index + 1}" }] = now
      now += length
    }

    expect cue.then.starts_with("End at {clock(now)},") == (row == sheet.size - 1)
    round = if cue.then == "Repeat" { round + 1 } else { 0 }
    if cue.then == "Go on" { at += 1 }
    if cue.then.strip_prefix("Cut to ") is some(name) {
      at = passages.find_where(it => it.name == name) else panic("no passage")
    }
  }

  (begins, now)
}

test "a musician and a doorkeeper who follow their sheets carry out the plan" (
  parts: [Part; 3],
  gap: Few,
  entries: planner.Entries,
) {
  passages = List.filled_by(3, at => parts[at].passage(part_names[at]))
  wedding = Wedding { ..trio(passages), gap: 500 + 2900 * gap, entries }
  plan = wedding.plan()
  (begins, ending) = play_from(for_the_musician(wedding, plan, :first), passages)

  var sent = List<Int>()
  for at, cue in for_the_door(wedding, plan) {
    sent.push(
      if cue.send == "As it begins" {
        begins.get(cue.listen_for.text()) else panic("{cue.listen_for.text()} is never heard")
      } else if cue.send.ends_with(" after it begins") {
        (begins.get(cue.listen_for.text()) else panic("{cue.listen_for.text()} is never heard"))
          + ticks_in(cue.send)
      } else if cue.send.ends_with(" before the first note") {
        -ticks_in(cue.send)
      } else {
        expect cue.send.ends_with(" after {["Ann", "Bo"][at - 1]}")
        sent[at - 1] + ticks_in(cue.send)
      }
    )
  }

  expect sent == plan.starts
  expect for_the_door(wedding, plan)[1..].map(cue => ticks_in(cue.least_wait))
    == plan.least_waits[1..]
  expect ending == sent[2] + 300
}

test "the door is told where the person ahead really is" {
  // A gap of 14.9 m sends each in 29.8 s after the last, and one of 15 m just as they arrive.
  seen = [14_900, 15_000, 15_100].map(gap => {
    wedding = Wedding { ..trio([Passage { name: "Air", phrases: [1500] }]), gap, entries: :counted }
    for_the_door(wedding, wedding.plan())[1].ahead
  })

  expect seen == ["Ann is 14.9 m along", "Ann is at the front", "Ann has turned aside"]
}

test "passages that share a name are told apart on both sheets" {
  verse = Passage { name: "Verse", phrases: [50, 50] }
  wedding = trio([
    verse,
    Passage { name: "Chorus", phrases: [900], fewest: 0 },
    Passage { ..verse, name: "verse ", phrases: [300] },
  ])
  expect for_the_musician(wedding, wedding.plan(), :first).map(cue => [cue.play, cue.then])[0]
    == ["Verse #1", "Cut to verse #2"]
  expect for_the_door(wedding, wedding.plan()).map(cue => cue.listen_for.text())
    == ["Verse #1, phrase 1", "Verse #1, phrase 2", "verse #2"]
}

test "people who share a name, or have only a role, are told apart on both sheets" {
  var wedding = trio([Passage { name: "Air", phrases: [320] }])
  wedding.party.update(Walker { ..wedding.party.walkers[0], name: "", role: "Bridesmaid" })
  wedding.party.update(Walker { ..wedding.party.walkers[1], name: "", role: "Bridesmaid" })
  expect opening(wedding, wedding.plan(), :first)
    .starts_with("Begin 8 s after Bridesmaid #1 enters.")
  expect for_the_door(wedding, wedding.plan()).map(cue => cue.who)
    == ["Bridesmaid #1", "Bridesmaid #2", "Cy"]
}

test "if she enters in silence, her cue counts from the end of the first piece" {
  var wedding = with_chorus(music: one_phrase(300))
  cue = for_the_door(wedding, wedding.plan())[6]
  expect [cue.time, cue.listen_for.text(), cue.send]
    == ["1:47.0", "The silence before Bridal Chorus", "5 s after Canon in D ends"]
  expect opening(wedding, wedding.plan(), :hers)
    == "Come in at 1:54.0 on this sheet’s clock, 7 s after Eleanor enters. Play the music as written."
  expect for_the_musician(wedding, wedding.plan(), :hers).map(it => [it.time, it.entering, it.then])
    == [["1:54.0", "", "End at 2:24.0, as Eleanor reaches the front"]]
  if edit wedding.own_music is some(own) { own.break_length = 0 }
  expect for_the_door(wedding, wedding.plan())[6].send == "As Canon in D ends"
}

test "a piece that's just as long as her walk begins as she enters" {
  wedding = with_chorus(music: one_phrase(370))
  cue = for_the_door(wedding, wedding.plan())[6]
  expect [cue.listen_for.text(), cue.send] == ["Bridal Chorus: Air", "As it begins"]
  expect opening(wedding, wedding.plan(), :hers)
    .starts_with("Come in at 1:47.0 on this sheet’s clock, as Eleanor enters.")
}

test "with her own music, she waits for everyone, and not only for a clear aisle" {
  var wedding = with_chorus()
  wedding.party.update(Walker { ..wedding.party.walkers[6], waits_for_clear_aisle: true })
  cue = for_the_door(wedding, wedding.plan())[6]
  expect [cue.least_wait, cue.ahead]
    == ["39.3 s after Wren", "Everyone is in place. Wait for that."]
}

test "with nobody ahead of her, nobody enters to the first piece" {
  wedding = bride_alone(with_chorus())
  expect opening(wedding, wedding.plan(), :first)
    == "Begin when the door is ready. Nobody enters to this piece. Leave out Bridge."
  expect for_the_musician(wedding, wedding.plan(), :first).all(cue => cue.entering == "")
}

test "a musician and a doorkeeper who follow their sheets bring her in to her own piece" (
  parts: [Part; 6],
  pause: Few,
  entries: planner.Entries,
) {
  passages = List.filled_by(6, at => parts[at].passage(part_names[at]))
  own = OwnMusic { piece: Piece { name: "March", music: passages[3..] }, break_length: 17 * pause }
  wedding = Wedding {
    ..with_first_piece(trio(passages[..3]), name: "Suite"),
    entries,
    own_music: own,
  }

  plan = wedding.plan()
  (_, first_ends) = play_from(for_the_musician(wedding, plan, :first), passages)
  (_, break_words) = about_the_break(wedding, plan).cut_text("a break of ")
  break_ends = first_ends + ticks_in(break_words else panic("no break"))

  cue = for_the_door(wedding, plan)[2]
  count = if cue.send.starts_with("As ") { 0 } else { ticks_in(cue.send) }
  words = opening(wedding, plan, :hers)
  signal = words.cut_text(", ").1 else panic("no signal")
  first_note = if cue.send.ends_with(" Suite ends") {
    first_ends + count + ticks_in(signal)
  } else {
    break_ends
  }

  (begins, ending) =
    play_from(for_the_musician(wedding, plan, :hers), passages, first_note: first_note)
  sent = count + match cue.listen_for.text().strip_prefix("March: ") {
    some(phrase) => begins.get(phrase) else panic("{phrase} is never heard")
    none => first_ends
  }

  expect words.starts_with("Come in at {clock(first_note)} on this sheet’s clock,")
  expect sent == plan.starts[2] and sent >= break_ends and ending == sent + 300
}

test "a musician who follows the sheet begins at its first cue, and never plays what's skipped" (
  parts: [Part; 6],
  skipped: Few,
  entries: planner.Entries,
) {
  // Six passages could have too many arrangements, so only the last three keep their marks.
  passages = List.filled_by(6, at => {
    marked = parts[at].passage(part_names[at])
    if at < 3 { Passage { ..marked, fewest: marked.most } } else { marked }
  })

  wedding = Wedding { ..with_first_piece(trio(passages), skipped: skipped), entries }
  plan = wedding.plan()
  sheet = for_the_musician(wedding, plan, :first)
  (begins, ending) = play_from(sheet, passages)
  expect ending == plan.starts[2] + 300

  words = opening(wedding, plan, :first)
  first = part_names.find_where(name => sheet[0].play.starts_with(name)) else panic("no passage")
  place = clock(passages[..first].sum(it => it.phrases.sum()))
  expect words.contains(" Begin {place} into the piece, at {part_names[first]}.") == (skipped > 0)
  all_words = [words]
    + begins.keys()
    + sheet.map(cue => cue.then)
    + for_the_door(wedding, plan).map(cue => cue.listen_for.text())
  expect part_names[..skipped].all(name => not all_words.any(it => it.contains(name)))
}
