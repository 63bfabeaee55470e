import test_tabs { role }
import ../helpers { enter, example_figures, figures, open_music, plays }

with test_tabs

test "when one repeat is taken away, the time is found in another" {
  // 102 s are needed, and 8 + 2 × 16 + 2 × 24 + 14 is 102.
  tab = open_music()
  tab.click("Edit First theme")
  tab.type("Play at most", "twice")
  expect plays(tab) == ["×1", "×2", "left out", "×2", "×1"]
  expect figures(tab) == example_figures
}

test "the least and the most never cross" {
  tab = open_music()
  tab.click("Edit Bridge")
  tab.type("Play at least", "3 times")
  expect tab.is_visible("1 phrase, 8 s · always 3 times")
  tab.type("Play at most", "twice")
  expect tab.is_visible("1 phrase, 8 s · always twice")
}

test "a longer last phrase moves the bride's start by as much" {
  tab = open_music()
  tab.click("Edit Cadence")
  enter(tab, "Phrase lengths", "8, 8.5")
  expect figures(tab) == ["0:08.0", "1:07.5", "1:44.5", "3 s"]
  enter(tab, "Phrase lengths", "8, soon")
  expect tab.has_text(role(:alert), "each from 0.5 to 600 seconds")
  expect figures(tab) == ["0:08.0", "1:07.5", "1:44.5", "3 s"]
}

test "one slip in a list of phrases doesn't wipe out the list" {
  tab = open_music()
  tab.click("Edit Cadence")
  enter(tab, "Phrase lengths", "7.5, 8.2, 7.9, 8.1; 6.4, 9")
  expect tab.value("Phrase lengths") == "7.5, 8.2, 7.9, 8.1; 6.4, 9"
}

test "a list that's refused for any reason stays to be mended, and isn't planned with" {
  typed = each("8, soon", "8, 0.4", "8, 601", "8, -1", "", "1 ".repeat(33), "7,5 7,5")
  tab = open_music()
  tab.click("Edit Cadence")
  enter(tab, "Phrase lengths", "8, 8.5")
  planned = figures(tab)
  enter(tab, "Phrase lengths", typed)
  enter(tab, "Name", "Coda")
  expect tab.value("Phrase lengths") == typed and figures(tab) == planned
  expect tab.has_text(role(:alert), "Not used yet.")

  // It goes once it's mended, or the phrases change in some other way.
  if each(true, false) {
    enter(tab, "Phrase lengths", "8,8.5")
    expect tab.value("Phrase lengths") == "8, 8.5"
  } else {
    for _ in 0..2 { tab.click("Undo") }
    expect tab.value("Phrase lengths") == "8, 6"
  }

  expect tab.count(role(:alert)) == 0
}

test "a decimal comma in a list of phrases is refused, with the two ways to write it" {
  typed = each("7,5 7,5", "6,5", "8, 6,5", "6,5, 8")
  tab = open_music()
  tab.click("Edit Cadence")
  enter(tab, "Phrase lengths", typed)
  expect tab.value("Phrase lengths") == typed
  expect figures(tab) == example_figures and tab.is_disabled("Undo")
  expect tab.has_text(role(:alert), "“7.5”") and tab.has_text(role(:alert), "“7, 5”")
}
