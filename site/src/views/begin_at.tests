import test_tabs { BrowserTab, css, in_row, role, wait }
import ../helpers {
  bride_alone, chorus_figures, enter, example_figures, example_skipping, figures, hers, move_down,
  open_music, open_with, plays, warns_of_sheet, with_chorus, with_our_song,
}
import ../rules/examples
import ../rules/saved_wedding

with test_tabs

// What the summary says of where the last piece begins.
fn beginning(tab: BrowserTab) -> Text {
  words = tab.texts(css(".verdict p")).last() else panic("no summary")
  (words.cut_text("Begin ").1 else "").cut_text(". ").0
}

test "her song is begun at its last chorus, however the time is typed" {
  tab = open_music(with_our_song())
  expect tab.value(hers("Begin at")) == "0:00" and beginning(tab) == ""
  expect figures(tab) == chorus_figures[..4] + ["1:47.0", "4:28.0", "5:05.0", "156 s"]
  enter(tab, hers("Begin at"), each("2:32", "2:32.0", "152"))
  expect tab.value(hers("Begin at")) == "2:32"
  expect figures(tab) == chorus_figures[..4] + ["1:47.0", "1:56.0", "2:33.0", "4 s"]
  expect plays(tab)
    == ["×1", "×3", "×1", "×1", "×1", "skipped", "skipped", "skipped", "skipped", "×1", "×1"]
  expect tab.texts(css(".items .title"))[5] == "Opening 1 phrase, 12 s · always once"
  expect tab.texts(css(".lane .passage"))[7..] == ["Last chorus", "Outro"]
  expect tab.texts(css(".verdict p")) == [
    "Canon in D has 3 s left over before the first entry, and 6.7 s after everyone is in place. Play First theme 3 times.",
    "Our Song has 4 s left over before Eleanor enters. Begin 2:32.0 into the piece, at Last chorus. Play the rest as written.",
  ]
}

test "begun at its outro, her song is too short, and the warning suggests beginning earlier" {
  tab = open_music(with_our_song())
  enter(tab, hers("Begin at"), "3:00")
  expect figures(tab)[4..] == ["2:06.0", "1:47.0", "2:24.0", "24 s"]
  expect tab.has_text(role(:alert), "Our Song is 24 s too short.")
  expect tab.has_text(role(:alert), "begin earlier")
}

test "the example's one piece is begun at its second passage, and then at its third" {
  tab = open_music(examples.example())
  enter(tab, "Begin at", "0:08")
  expect plays(tab) == ["skipped", "×2", "×1", "×2", "×1"] and figures(tab) == example_figures
  enter(tab, "Begin at", "0:24")
  expect plays(tab) == ["skipped", "skipped", "×1", "×2", "×1"]
  expect figures(tab) == ["−0:06.3", "0:33.0", "1:10.0", "11.3 s"]
}

test "a passage that's left out isn't shown as skipped, and isn't where the playing begins" {
  tab = open_with(bride_alone(example_skipping(passages: 2)))
  tab.click("Edit Eleanor")
  enter(tab, "Pace", "0.6")
  tab.click("Music")
  expect tab.value("Begin at") == "0:24"
    and plays(tab) == ["skipped", "skipped", "left out", "×1", "×1"]
  expect figures(tab) == ["0:07.1", "0:07.1", "0:38.0", "2.1 s"]
  tab.click("Cue sheets")
  expect tab.texts(css(".sheet > p"))[1]
    .contains("Begin 0:32.0 into the piece, at Famous variation.")
}

test "a time that can't be used is refused with the reason, and the plan stays" {
  tab = open_music(example_skipping(passages: 1))
  saved = tab.stored(:local, "wedding")
  for (typed, reason) in [
    ("1:10", "ends at 1:10.0"), ("-3", "from 0:00 on"), ("5:00", "ends at 1:10.0"),
    ("soon", "such as 2:32"), ("0:16", "Try 0:08.0 or 0:24.0."),
  ] {
    enter(tab, "Begin at", typed)
    expect tab.has_text(role(:alert), reason) and tab.value("Begin at") == "0:08"
    expect tab.stored(:local, "wedding") == saved and tab.is_disabled("Undo")
  }

  enter(tab, "Begin at", "8")
  expect tab.count(role(:alert)) == 0
}

test "an empty field means the top of the piece, and Undo brings the time back for good" {
  tab = open_music(example_skipping(passages: 1))
  enter(tab, "Begin at", "")
  expect tab.value("Begin at") == "0:00" and plays(tab) == ["×1", "×3", "×1", "×1", "×1"]
  tab.click("Undo")
  expect tab.value("Begin at") == "0:08"
  tab.reload()
  tab.click("Music")
  expect tab.value("Begin at") == "0:08" and plays(tab)[0] == "skipped"
}

test "another tab can shorten or take away her song while its time is being typed" {
  tab = open_music(with_our_song())
  tab.type(hers("Begin at"), "3:00")
  other = saved_wedding.write(each(examples.example(), with_chorus()))
  tab.store(:local, "wedding", other)
  tab.click("People")
  expect tab.stored(:local, "wedding") == other and tab.is_disabled("Undo")
}

test "a change to an earlier phrase moves the time with its passage, and the page says so" {
  tab = open_music(with_our_song(skipped: 4))
  tab.click("Edit Outro")
  enter(tab, "Phrase lengths", "19")
  expect beginning(tab) == "2:32.0 into the piece, at Last chorus" and tab.count(css(".toast")) == 0
  tab.click("Edit Verse")
  enter(tab, "Phrase lengths", "32, 31.5")
  expect beginning(tab) == "2:31.5 into the piece, at Last chorus"
  expect tab.has_text(css(".toast"), "“Begin at” is now 2:31.5, where Last chorus begins.")
  tab.click("Undo")
  expect beginning(tab) == "2:32.0 into the piece, at Last chorus"
}

test "the piece still begins at a passage, whichever are removed" {
  tab = open_music(with_our_song(skipped: 4))
  var seen = List<Text>()
  for name in ["Opening", "Last chorus", "Outro", "Verse", "Middle"] {
    for control in ["Edit {name}", "Remove this passage"] { tab.click(control) }

    // Outro and Middle are last by their turns, so they go with no question.
    if name is not "Outro" | "Middle" { tab.click("Remove") }
    seen.push(beginning(tab))
  }

  expect seen == [
    "2:20.0 into the piece, at Last chorus",
    "2:20.0 into the piece, at Outro",
    "2:00.0 into the piece, at Middle",
    "0:56.0 into the piece, at Middle",
    "",
  ]
}

test "moving the first passage down moves the beginning only if that's partway through" {
  (skipped, expected) = each((0, ""), (1, ""), (2, "0:24.0 into the piece, at Bridge"))
  tab = open_music(example_skipping(passages: skipped))
  tab.click("Reorder")
  move_down(tab)
  tab.click("Keep this order")
  expect beginning(tab) == expected
  expect tab.count(css(".toast")) == if skipped == 1 { 1 } else { 0 }
}

test "after marking by ear, the piece begins at the nearest new passage" {
  tab = open_music(example_skipping(passages: 4))
  for control in ["Mark by ear", "Start"] { tab.click(control) }
  for (length, control) in [(55_800ms, "Next passage"), (9s, "Next passage"), (5s, "Last note")] {
    wait(length)
    tab.click(control)
  }

  tab.click("Use these marks")
  expect beginning(tab) == "0:55.8 into the piece, at Passage 2"
  expect tab.has_text(css(".toast"), "is now 0:55.8")
}

test "while her song begins partway through, removing any passage but the last asks first" {
  tab = open_music(with_our_song(skipped: 4))
  for name in ["Last chorus", "Middle"] {
    for control in ["Edit {name}", "Remove this passage"] { tab.click(control) }
    expect tab.is_visible("Remove {name}?") and warns_of_sheet(tab)
    tab.click("Cancel")
    expect plays(tab).size == 11 and tab.is_disabled("Undo")
  }

  for control in ["Remove this passage", "Remove"] { tab.click(control) }
  expect tab.value(hers("Begin at")) == "2:12" and not tab.is_visible("Edit Middle")
  tab.click("Undo")
  expect tab.value(hers("Begin at")) == "2:32" and tab.is_visible("Edit Middle")
  expect tab.is_disabled("Undo")
  for control in ["Edit Outro", "Remove this passage"] { tab.click(control) }
  expect tab.count(css("dialog")) == 0 and not tab.is_visible("Edit Outro")
}

test "reordering is warned of only in the piece that begins partway through" {
  tab = open_music(with_our_song(skipped: 4))
  tab.click(hers("Reorder"))
  expect warns_of_sheet(tab) and not tab.has_text(css("dialog"), "recording")
  for control in ["Cancel", in_row("The piece", "Reorder")] { tab.click(control) }
  expect tab.is_visible("Keep this order") and tab.count(css("dialog .warning")) == 0
}

// Where each passage really is in the track, which no edit on the page can change.
const track: List<(Text, Text)> = [
  ("Opening", "0:00.0"), ("Verse", "0:12.0"), ("Chorus", "1:16.0"), ("Middle", "2:12.0"),
  ("Last chorus", "2:32.0"), ("Outro", "3:00.0"),
]

fn sheet_matches_track(tab: BrowserTab) -> Bool {
  tab.click("Cue sheets")
  words = tab.texts(css(".sheet > p")).last() else panic("no sheet")
  for control in ["Back", "Undo"] { tab.click(control) }
  not words.contains("into the piece")
    or track.any(((name, place)) => words.contains("Begin {place} into the piece, at {name}."))
}

test "no passage is removed or moved so that the sheet misleads a DJ, without a warning" {
  set_time_limit(120s)
  (skipped, is_removal) = (each(0, 1, 4, 5), each(true, false))
  tab = open_music(with_our_song(skipped: skipped))
  for at, (name, _) in track {
    is_last = at == track.size - 1
    if is_removal {
      for control in ["Edit {name}", "Remove this passage"] { tab.click(control) }
    } else {
      tab.click(hers("Reorder"))
      tab.press_in("Move {name}", "space")
      tab.press(if is_last { "up" } else { "down" })
    }

    was_warned = warns_of_sheet(tab)
    if tab.count(css("dialog")) > 0 {
      tab.click(if is_removal { "Remove" } else { "Keep this order" })
    }

    expect sheet_matches_track(tab) or was_warned
    expect was_warned == (skipped > 0 and not (is_removal and is_last))
  }
}

test "a passage that's added leaves the beginning where it was" {
  tab = open_music(with_our_song())
  enter(tab, hers("Begin at"), "2:32")
  tab.click(hers("Add a passage"))
  expect tab.value(hers("Begin at")) == "2:32" and tab.count(css(".toast")) == 0
  expect plays(tab)[5..] == ["skipped", "skipped", "skipped", "skipped", "×1", "×1", "×1"]
  expect figures(tab)[4..] == ["1:47.0", "2:12.0", "2:49.0", "20 s"]
}

test "a time to begin at shows its tenth of a second, if it has one" {
  tab = open_music(examples.example())
  enter(tab, "Begin at", "0:24")
  tab.click("Edit Intro")
  enter(tab, "Phrase lengths", "7.5")
  expect tab.value("Begin at") == "0:23.5"
}
