import test_tabs { BrowserTab, becomes_true, css, in_row, role, wait }
import ../helpers {
  hers, move_down, open_music, own_music, warns_of_sheet, wav, wav_of, with_chorus,
  with_first_piece, with_our_song,
}
import ../rules/examples
import ../rules/saved_wedding
import ../rules/soundtrack
import ../rules/units { clock }
import ../rules/wedding { Wedding }

with test_tabs

fn editor_of(piece: Str) -> Text { ".piece-editor[aria-label='{piece}']" }

// The file is named after its piece.
fn choose_file(tab: BrowserTab, piece: Str, contents: [u8]) {
  tab.add_file("{piece}.wav", "audio/wav", contents)
  tab.type(css("{editor_of(piece)} input[type=file]"), "{piece}.wav")
}

fn add_recording(tab: BrowserTab, piece: Str, contents: [u8]) {
  choose_file(tab, piece, contents)
  expect becomes_true(10s, () => tab.count(css("{editor_of(piece)} .recording")) == 1)
}

fn open_with_recording(saved: Wedding? = none, piece: Str = "Canon in D") -> BrowserTab {
  tab = open_music(saved)
  add_recording(tab, piece, wav(3))
  tab
}

fn passage_names(tab: BrowserTab) -> List<Text> { tab.texts(css(".items b")) }

fn warns_of_recording(tab: BrowserTab) -> Bool {
  tab.texts(css("dialog")).any(words => {
    words.contains("later passages will no longer line up with the recording")
      and words.contains("“can be left out”")
  })
}

const example_passages: List<Text> = [
  "Intro", "First theme", "Bridge", "Famous variation", "Cadence",
]

test "a recording is measured from its first note, and can be played, muted and removed" {
  tab = open_with_recording()
  expect tab.has_text(css(".recording"), "Canon in D.wav lasts 0:03.0, and your marks cover 1:10.0")
  tab.click("Play")
  wait(550ms)
  for control in ["Sound", "Sound", "Remove the recording", "Pause"] { tab.click(control) }
  expect tab.texts(role(:timer)) == ["0:00.5"] and tab.is_visible("Use a recording")
}

test "a file that isn't sound is refused" {
  tab = open_music()
  choose_file(tab, "Canon in D", "not music".bytes)
  expect becomes_true(10s, () => tab.is_visible("That file couldn’t be played as sound."))
  expect tab.is_enabled("Use a recording")
}

test "with a recording, removing the first passage asks first" {
  tab = open_with_recording()
  tab.click("Edit Intro")
  tab.click("Remove this passage")
  expect warns_of_recording(tab)
  tab.click("Cancel")
  expect passage_names(tab) == example_passages and tab.is_disabled("Undo")
  for control in ["Remove this passage", "Remove"] { tab.click(control) }
  expect passage_names(tab) == example_passages[1..]
  tab.click("Undo")
  expect passage_names(tab) == example_passages and tab.is_disabled("Undo")
}

test "the last passage goes with no question, and so does any if there's no recording" {
  tab = open_with_recording()
  for control in ["Edit Cadence", "Remove this passage"] { tab.click(control) }
  expect tab.count(css("dialog")) == 0 and passage_names(tab) == example_passages[..4]
  for control in ["Remove the recording", "Edit Intro", "Remove this passage"] {
    tab.click(control)
  }

  expect tab.count(css("dialog")) == 0 and passage_names(tab) == example_passages[1..4]
}

test "reordering is warned of only with a recording" {
  tab = open_with_recording()
  tab.click("Reorder")
  expect warns_of_recording(tab)
  for control in ["Cancel", "Remove the recording", "Reorder"] { tab.click(control) }
  expect tab.is_visible("Keep this order") and not warns_of_recording(tab)
}

test "a yes removes nothing if another tab has changed the passages meanwhile" {
  tab = open_with_recording()
  for control in ["Edit Intro", "Remove this passage"] { tab.click(control) }
  example = examples.example()
  tab.store(
    :local,
    "wedding",
    saved_wedding.write(with_first_piece(example, music: example.first_piece.music[2..])),
  )
  tab.click("Remove")
  expect passage_names(tab) == example_passages[2..]
  expect tab.has_text(css(".toast"), "none was removed")
}

// Where in the recording the rehearsal finds each passage that it plays.
fn stretches(wedding: Wedding) -> Map<Text, Int> {
  plan = wedding.plan()
  var found = Map<Text, Int>()
  for at, splice in soundtrack.splices(plan, :first, 0) {
    found[wedding.first_piece.music[plan.first_piece.rounds()[at].passage].name] = splice.offset
  }

  found
}

type Edit = remove | move_down | allow_cut | add_another

// Makes the edit, says yes to whatever is asked, and returns whether there was a warning.
fn carry_out(tab: BrowserTab, change: Edit, at: Int) -> Bool {
  tab.click("Edit {example_passages[at]}")
  match change {
    :remove => tab.click("Remove this passage")
    :allow_cut => tab.type("Play at least", "can be left out")
    :add_another => tab.click("Add a passage")
    :move_down => {
      tab.click("Reorder")
      move_down(tab, row: at)
    }
  }

  was_warned = warns_of_recording(tab)
  if tab.count(css("dialog")) > 0 {
    tab.click(if change == :remove { "Remove" } else { "Keep this order" })
  }

  was_warned
}

test "there's a warning for just those edits that give a passage another stretch of the recording" {
  set_time_limit(120s)
  change = each(Edit.remove, :move_down, :allow_cut, :add_another)
  tab = open_with_recording()
  before = stretches(examples.example())
  for at in 0..if change == :move_down { 4 } else { 5 } {
    was_warned = carry_out(tab, change, at)
    saved = tab.stored(:local, "wedding") else saved_wedding.write(examples.example())
    after = stretches(saved_wedding.read(saved) else panic("the plan can't be read"))
    expect was_warned == after.any((name, offset) => (before.get(name) else offset) != offset)
    if tab.is_enabled("Undo") { tab.click("Undo") }
  }
}

test "the warnings about a recording go by the piece that's being changed" {
  set_time_limit(120s)
  recorded = each("Canon in D", "Bridal Chorus")
  tab = open_with_recording(with_chorus(), piece: recorded)
  for (piece, field, passage) in [
    ("Canon in D", "The piece", "Bridge"),
    ("Bridal Chorus", "Their piece", "Fanfare"),
  ] {
    tab.click(in_row(field, "Reorder"))
    expect warns_of_recording(tab) == (piece == recorded)
    for control in ["Cancel", "Edit {passage}", "Remove this passage"] { tab.click(control) }
    expect warns_of_recording(tab) == (piece == recorded)
    if piece == recorded {
      expect tab.is_visible("Remove {passage}?")
      tab.click("Remove")
    }
  }

  expect passage_names(tab)
    == ["Intro", "First theme", "Famous variation", "Cadence", "Verse", "Middle", "Ending"]
}

test "a yes removes nothing if another tab has turned her music off meanwhile" {
  tab = open_with_recording(with_chorus(), piece: "Bridal Chorus")
  for control in ["Edit Fanfare", "Remove this passage"] { tab.click(control) }
  tab.store(:local, "wedding", saved_wedding.write(examples.example()))
  tab.click("Remove")
  expect passage_names(tab) == example_passages and tab.has_text(css(".toast"), "none was removed")
}

test "each piece has its own recording, and both are played" {
  set_time_limit(120s)
  tab = open_with_recording(with_chorus(), piece: "Canon in D")
  add_recording(tab, "Bridal Chorus", wav(2))
  expect tab.texts(css(".recording")).map(it => it.cut_text(" from").0) == [
    "Canon in D.wav lasts 0:03.0, and your marks cover 1:10.0",
    "Bridal Chorus.wav lasts 0:02.0, and your marks cover 0:47.0",
  ]
  tab.click("Play")
  wait(550ms)

  // Hers outlasts turning her music off, and removing the other.
  for control in [own_music, "Remove the recording", "Undo", "Pause"] { tab.click(control) }

  expect tab.texts(role(:timer)) == ["0:00.5"]
    and tab.texts(css(".recording b")) == ["Bridal Chorus.wav"]
  tab.click(hers("Remove the recording"))
  expect tab.count(css(".recording")) == 0
}

test "another plan doesn't get her recording" {
  tab = open_with_recording(with_chorus(), piece: "Bridal Chorus")
  for control in ["Plan", "Load the example", "Replace", own_music] { tab.click(control) }

  expect tab.is_visible("Their piece") and tab.count(css(".recording")) == 0
}

test "one question covers both the recording and the sheet's place in the track" {
  tab = open_with_recording(with_our_song(skipped: 4), piece: "Our Song")
  tab.click(hers("Reorder"))
  expect warns_of_recording(tab) and warns_of_sheet(tab)
  for control in ["Cancel", "Edit Middle", "Remove this passage"] { tab.click(control) }
  expect warns_of_recording(tab) and warns_of_sheet(tab)
  tab.click("Remove")
  expect tab.count(css("dialog")) == 0 and not passage_names(tab).has("Middle")
}

test "her song's first note is found after a long silence, or on the right channel alone" {
  set_time_limit(120s)
  (buzzes_from, length, first_note) =
    each(([130, 10], 1990, "0:01.0"), ([160, 160], 2140, "0:16.0"), ([1980, 1980], 1980, "0:00.0"))
  tab = open_music(with_our_song(skipped: 4))
  add_recording(tab, "Our Song", wav_of(buzzes_from, length))
  expect tab.has_text(css(".recording"), "lasts 3:18.0,")
  expect tab.has_text(css(".recording"), "first note is {first_note} into the file")
}

fn expect_first_note(tab: BrowserTab, contents: [u8], first_note: Int, length: Int) {
  add_recording(tab, "Canon in D", contents)
  expect tab.has_text(css(".recording"), "lasts {clock(length - first_note)},")
  expect tab.has_text(css(".recording"), "first note is {clock(first_note)} into the file")
  tab.click("Remove the recording")
  wait(1s)
}

test "the first note is where the earliest channel begins, whichever that is and however late" {
  set_time_limit(120s)
  (channels, earliest) = each((1, 0), (2, 0), (2, 1), (6, 2), (6, 5))
  tab = open_music()
  for start in [0, 7, 99, 100, 101, 149, 151, 613] {
    // The others come in soon after it, or never do.
    buzzes_from =
      List.filled_by(channels, at => if at == earliest { start } else { start + 3 + 9 * at })
    expect_first_note(tab, wav_of(buzzes_from, start + 20), start, start + 20)
  }
}

test "sound is a hundredth of the loudest or more, either way from silence" {
  set_time_limit(120s)
  tab = open_music()
  for (rest, first_note) in [(126, 0), (127, 20), (129, 20), (130, 0)] {
    expect_first_note(tab, wav_of([20, 20], 50, rest: u8(rest)), first_note, 50)
  }
}

test "a piece that's played from the top is warned of its recording, and not of the sheet" {
  tab = open_with_recording()
  for control in ["Edit Intro", "Remove this passage"] { tab.click(control) }
  expect tab.value("Begin at") == "0:00" and warns_of_recording(tab)
  expect not tab.has_text(css("dialog"), "place in the track")
}
