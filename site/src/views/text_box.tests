import random
import test_tabs { BrowserTab, open_tab }
import ../helpers { example_figures, example_skipping, figures, open_music, open_with, plays }

with test_tabs

fn empty_and_enter(tab: BrowserTab, field: Str) {
  tab.press_in(field, "ctrl+a")
  for key in ["backspace", "enter"] { tab.press(key) }
}

test "Ctrl+Z after an empty pause is refused leaves the pause as it was" {
  tab = open_tab("/")
  tab.click("Edit Priya")
  empty_and_enter(tab, "Pause at the front")
  for key in ["ctrl+z", "tab"] { tab.press(key) }
  expect tab.value("Pause at the front") == "2"
  expect figures(tab) == example_figures and tab.is_disabled("Undo")
}

test "Ctrl+Z takes back a time to begin at that Enter has taken" {
  tab = open_music(example_skipping(passages: 1))
  empty_and_enter(tab, "Begin at")
  tab.press("ctrl+z")
  expect tab.value("Begin at") == "0:08" and plays(tab)[0] == "skipped"
  tab.type("Begin at", "24")
  for key in ["enter", "ctrl+z"] { tab.press(key) }
  expect tab.value("Begin at") == "0:08" and plays(tab)[1] == "×2"
}

// The plan, and the field as it shows that.
data Version { saved: Text?, shown: Text }

fn version(tab: BrowserTab, field: Str) -> Version {
  Version { saved: tab.stored(:local, "wedding"), shown: tab.value(field) }
}

// What Ctrl+Z should go back through: the typing, then a refusal, and then each value that was
// taken.
data Model { taken: List<Version>, typed: List<Text> = [], is_refused: Bool = false }

fn Model.in_use(self) -> Version { @taken[@taken.size - 1] }

fn Model.type(edit self, tab: BrowserTab, field: Str, keys: [Str]) {
  for key in keys {
    before = tab.value(field)
    tab.press(key)
    if tab.value(field) != before { @typed.push(before) }
  }
}

fn Model.finish(edit self, tab: BrowserTab, field: Str, keys: [Str]) {
  for key in keys { tab.press(key) }
  now = version(tab, field)
  if now.saved != @in_use().saved { @taken.push(now) }
  @typed = []
  @is_refused = tab.attribute(field, "aria-invalid") == "true"
}

fn Model.undo(edit self, tab: BrowserTab, field: Str) {
  tab.press("ctrl+z")
  now = version(tab, field)
  if not @typed.is_empty() {
    expect @typed.has(now.shown) and now.saved == @in_use().saved
    if now.shown == @typed[0] { @typed = [] }
    return
  }

  if not @is_refused and @taken.size > 1 { _ = @taken.pop() }
  @is_refused = false
  expect now == @in_use()
}

test "whatever keys come first, Ctrl+Z only ever goes back to what the field had" {
  set_time_limit(120s)
  (screen, form, field) = each(
    ("People", "Edit Priya", "Pause at the front"),
    ("People", "Edit Priya", "Name"),
    ("Music", "Music", "Begin at"),
    ("Music", "Edit Bridge", "Phrase lengths"),
    ("Aisle", "Aisle", "Door to corner 1"),
  )

  tab = open_with(example_skipping(passages: 1))
  for control in [screen, form, field] { tab.click(control) }
  var model = Model { taken: [version(tab, field)] }, dice = random.new(26)
  for _ in 0..90 {
    match dice.below(10) {
      0 => model.type(tab, field, ["ctrl+a", "backspace"])
      1 => model.type(tab, field, ["ctrl+a", "2", "4"])
      2 => model.type(tab, field, ["end", "5"])
      3 => model.type(tab, field, ["home", "backspace"])
      4 | 5 => model.finish(tab, field, ["enter"])
      6 => model.finish(tab, field, ["tab", "shift+tab"])
      else => model.undo(tab, field)
    }
  }
}

test "Ctrl+Z never reaches a field that has been left" {
  tab = open_tab("/")
  tab.click("Edit Priya")
  empty_and_enter(tab, "Pause at the front")
  if each(true, false) { tab.click("Change the order") } else { tab.click("Role") }
  for key in ["ctrl+z", "ctrl+y", "ctrl+z", "escape", "tab"] { tab.press(key) }
  expect tab.value("Pause at the front") == "2" and tab.is_disabled("Undo")
}

test "typing is undone and redone before the change that it follows, and so is that change" {
  tab = open_tab("/")
  tab.click("Edit Priya")
  tab.type("Pause at the front", "3")
  for key in ["enter", "5"] { tab.press(key) }
  seen = ["ctrl+z", "ctrl+shift+z", "ctrl+z", "ctrl+z", "ctrl+shift+z"].map(key => {
    tab.press(key)
    (tab.value("Pause at the front"), tab.is_enabled("Undo"))
  })

  expect seen == [("3", true), ("35", true), ("3", true), ("2", false), ("3", true)]
}
