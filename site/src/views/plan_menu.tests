import test_tabs { BrowserTab, css, open_tab }
import ../helpers {
  chorus_figures, enter, example_order, example_skipping, figures, open_with, order, with_chorus,
}

with test_tabs

fn choose(tab: BrowserTab, item: Str) {
  tab.click("Plan")
  tab.click(item)
}

fn open_text(tab: BrowserTab, text: Str) {
  tab.add_file("plan.json", "application/json", text.bytes)
  tab.click("Plan")
  tab.type(css(".plan-menu input[type=file]"), "plan.json")
}

test "a new plan has just the bride" {
  // She takes 30 s, which with a lead-in of 5 s needs the 16 s theme three times.
  tab = open_tab("/")
  choose(tab, "Start a new plan")
  expect order(tab) == ["Bride"] and figures(tab) == ["0:18.0", "0:18.0", "0:48.0", "13 s"]
  choose(tab, "Load the example")
  expect order(tab) == example_order
}

test "someone's own work isn't replaced without asking, and can be had back" {
  tab = open_tab("/")
  tab.click("Add a person")
  choose(tab, "Start a new plan")
  tab.click("Cancel")
  expect order(tab).size == 8
  choose(tab, "Start a new plan")
  tab.click("Replace")
  expect order(tab).size == 1
  tab.click("Undo")
  expect order(tab).size == 8
}

test "a saved file opens as the same plan in another browser" {
  tab = open_tab("/")
  enter(tab, "Gap between people", "4")
  choose(tab, "Save to a file")
  [saved] = tab.downloads() else panic("there should be one download")
  expect saved.name == "Eleanor & Sam.json"
  other = open_tab("/", browser: "phone")
  open_text(other, saved.text())
  expect other.value("Gap between people") == "4" and figures(other) == figures(tab)
}

test "a file that isn't a plan changes nothing" {
  tab = open_tab("/")
  open_text(tab, `{"title": "Shopping"}`)
  expect tab.has_text(css(".toast"), "isn’t a plan") and order(tab) == example_order
}

test "her own music is in a saved file" {
  tab = open_with(with_chorus())
  choose(tab, "Save to a file")
  other = open_tab("/", browser: "phone")
  open_text(other, tab.downloads()[0].text())
  expect figures(other) == chorus_figures
}

test "where a piece begins is in a saved file" {
  tab = open_with(example_skipping(passages: 1))
  choose(tab, "Save to a file")
  other = open_tab("/", browser: "phone")
  open_text(other, tab.downloads()[0].text())
  other.click("Music")
  expect other.value("Begin at") == "0:08"
}

test "a new plan keeps the units, and with no title is saved as Procession" {
  tab = open_tab("/")
  tab.click("Aisle")
  tab.type("Measure in", "feet")
  choose(tab, "Start a new plan")
  tab.click("Replace")
  expect tab.value("Measure in") == "imperial"
  expect tab.texts(css(".total b")) == ["49.2 ft"]
  choose(tab, "Save to a file")
  expect tab.downloads().map(file => file.name) == ["Procession.json"]
}
