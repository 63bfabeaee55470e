import test_tabs { BrowserTab, css, open_tab, wait }
import ../helpers { enter, example_without, hers, open_with, with_our_song }
import ../rules/wedding { Wedding }

with test_tabs

fn open_music(saved: Wedding) -> BrowserTab {
  tab = open_with(saved)
  tab.click("Music")
  tab
}

// What the summary says of where the last piece begins.
fn beginning(tab: BrowserTab) -> Text {
  words = tab.texts(css(".verdict p")).last() else panic("no summary")
  (words.cut_text("Begin ").1 else "").cut_text(". ").0
}

test "a change to an earlier phrase moves the time with its passage, and the page says so" {
  tab = open_music(with_our_song(skipped: 4))
  tab.click("Edit Outro")
  enter(tab, "Phrase lengths", "19")
  expect beginning(tab) == "2:32.0 into the piece, at Last chorus" and tab.count(css(".toast")) == 0
  tab.click("Edit Verse")
  enter(tab, "Phrase lengths", "32, 31.5")
  expect beginning(tab) == "2:31.5 into the piece, at Last chorus"
  expect tab.has_text(css(".toast"), "“Begin at” is now 2:31.5, where Last chorus begins.")
  tab.click("Undo")
  expect beginning(tab) == "2:32.0 into the piece, at Last chorus"
}

test "the piece still begins at a passage, whichever are removed" {
  tab = open_music(with_our_song(skipped: 4))
  var seen = List<Text>()
  for name in ["Opening", "Last chorus", "Outro", "Verse", "Middle"] {
    for control in ["Edit {name}", "Remove this passage"] { tab.click(control) }
    seen.push(beginning(tab))
  }

  expect seen == [
    "2:20.0 into the piece, at Last chorus",
    "2:20.0 into the piece, at Outro",
    "2:00.0 into the piece, at Middle",
    "0:56.0 into the piece, at Middle",
    "",
  ]
}

test "moving the first passage down moves the beginning only if that's partway through" {
  (skipped, expected) = each((0, ""), (1, ""), (2, "0:24.0 into the piece, at Bridge"))
  tab = open_music(example_without(skipped))
  tab.click("Reorder")
  tab.focus(css("dialog li:first-child button"))
  for key in ["space", "down", "space"] { tab.press(key) }
  tab.click("Keep this order")
  expect beginning(tab) == expected
  expect tab.count(css(".toast")) == if skipped == 1 { 1 } else { 0 }
}

test "after marking by ear, the piece begins at the nearest new passage" {
  tab = open_music(example_without(4))
  for control in ["Mark by ear", "Start"] { tab.click(control) }
  for (length, control) in [(55_800ms, "Next passage"), (9s, "Next passage"), (5s, "Last note")] {
    wait(length)
    tab.click(control)
  }

  tab.click("Use these marks")
  expect beginning(tab) == "0:55.8 into the piece, at Passage 2"
  expect tab.has_text(css(".toast"), "is now 0:55.8")
}
