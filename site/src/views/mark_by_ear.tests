import test_tabs { BrowserTab, css, open_tab, role, wait }
import ../helpers { chorus_figures, example_figures, figures, hers, open_with, with_chorus }

with test_tabs

fn start_tapping() -> BrowserTab {
  tab = open_tab("/")
  for control in ["Music", "Mark by ear", "Start"] { tab.click(control) }
  tab
}

test "tapping along replaces the passages" {
  tab = start_tapping()
  wait(8s)
  tab.press("space")
  wait(7500ms)
  tab.double_click("Next passage")
  wait(4s)
  tab.click("Last note")
  expect tab.texts(css(".marks li")) == ["Passage 1: 8 s, 7.5 s", "Passage 2: 4 s"]
  tab.click("Use these marks")
  expect tab.texts(css(".items small"))
    == ["2 phrases, 15.5 s · always once", "1 phrase, 4 s · always once"]
  expect figures(tab)[2] == "0:19.5"
}

test "starting over forgets the taps, and canceling keeps the old music" {
  tab = start_tapping()
  wait(3s)
  for control in ["Next phrase", "Start over", "Start"] { tab.click(control) }
  wait(2s)
  tab.click("Last note")
  expect tab.texts(css(".marks li")) == ["Passage 1: 2 s"]
  tab.click("Cancel")
  expect figures(tab) == example_figures
}

test "stopping at once leaves nothing to use" {
  tab = start_tapping()
  tab.click("Last note")
  expect tab.is_disabled("Use these marks") and tab.has_text(role(:alert), "half a second")
}

test "tapping along with her piece replaces its passages, and not the first's" {
  tab = open_with(with_chorus())
  for control in ["Music", hers("Mark by ear"), "Start"] { tab.click(control) }
  wait(4s)
  tab.click("Last note")
  expect tab.texts(css(".marks li")) == ["Passage 6: 4 s"]
  tab.click("Use these marks")
  expect tab.texts(css(".items b"))[4..] == ["Cadence", "Passage 6"]
  expect figures(tab) == chorus_figures[..4] + ["2:20.0", "1:47.0", "2:24.0", "38 s"]
}
