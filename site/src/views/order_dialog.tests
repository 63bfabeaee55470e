import test_tabs { BrowserTab, css, open_tab }
import ../helpers { example_order, order, starts }

with test_tabs

fn move_wren_up() -> BrowserTab {
  tab = open_tab("/")
  tab.click("Change the order")
  if each(true, false) { tab.click("Move Wren") } else { tab.press_in("Move Wren", "space") }
  tab.press("up")
  tab
}

test "someone who's moved with the keys and not put down walks where they were shown" {
  tab = move_wren_up()
  tab.click("Agree this order")
  expect order(tab)[4..] == ["Wren", "Theo", "Eleanor"]
  expect starts(tab)[4..] == ["0:40.0", "1:04.0", "1:13.0"]
}

test "Cancel changes nothing, though someone is being moved" {
  tab = move_wren_up()
  tab.click("Cancel")
  expect order(tab) == example_order and tab.is_disabled("Undo")
}

test "a passage that's moved with the keys and not put down is kept where it was shown" {
  tab = open_tab("/")
  for control in ["Music", "Reorder", "Move Bridge"] { tab.click(control) }
  tab.press("up")
  tab.click("Keep this order")
  expect tab.texts(css(".entries b"))[..3] == ["Intro", "Bridge", "First theme"]
}
