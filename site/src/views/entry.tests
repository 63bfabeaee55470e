import test_tabs { BrowserTab, css, open_tab }
import ../helpers { example_figures, example_without, figures, open_with }

with test_tabs

fn empty_and_enter(tab: BrowserTab, field: Str) {
  tab.press_in(field, "ctrl+a")
  for key in ["backspace", "enter"] { tab.press(key) }
}

test "Ctrl+Z after an empty pause is refused leaves the pause as it was" {
  tab = open_tab("/")
  tab.click("Edit Priya")
  empty_and_enter(tab, "Pause at the front")
  for key in ["ctrl+z", "tab"] { tab.press(key) }
  expect tab.value("Pause at the front") == "2"
  expect figures(tab) == example_figures and tab.is_disabled("Undo")
}

test "Ctrl+Z takes back a time to begin at that Enter has taken" {
  tab = open_with(example_without(1))
  tab.click("Music")
  empty_and_enter(tab, "Begin at")
  tab.press("ctrl+z")
  expect tab.value("Begin at") == "0:08" and tab.texts(css(".entries .badge"))[0] == "skipped"
  tab.type("Begin at", "24")
  for key in ["enter", "ctrl+z"] { tab.press(key) }
  expect tab.value("Begin at") == "0:08" and tab.texts(css(".entries .badge"))[1] == "×2"
}
