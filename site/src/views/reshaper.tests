import test_tabs { BrowserTab, css, role }
import ../helpers { open_aisle }

with test_tabs

const as_it_was = "0,3500 0,0 15000,0"

fn drawn(tab: BrowserTab) -> Text { tab.attribute(css(".runner"), "points") else "" }

// Presses at one place on the floor and moves to another, without letting go. Both are in meters.
fn pull(tab: BrowserTab, from: (F64, F64), to: (F64, F64)) {
  tab.point_at(css(".drafting"), from.0 * 1000.0, from.1 * 1000.0)
  tab.pointer_down()
  tab.point_at(css(".drafting"), to.0 * 1000.0, to.1 * 1000.0)
}

test "a drag moves a point, and is one step to undo" {
  tab = open_aisle()
  pull(tab, (15.2, 0.0), (12.2, 0.1))
  expect drawn(tab) == "0,3500 0,0 12000,0" and tab.is_disabled("Undo")
  tab.pointer_up()
  expect tab.value("Corner 1 to front") == "12"
  tab.click("Undo")
  expect drawn(tab) == as_it_was and tab.is_disabled("Undo")
}

test "dragging a plus makes a new corner" {
  tab = open_aisle()
  pull(tab, (7.5, 0.0), (8.0, -2.0))
  tab.pointer_up()
  expect drawn(tab) == "0,3500 0,0 8000,-2000 15000,0"
}

test "a drag that's interrupted changes nothing" {
  tab = open_aisle()
  pull(tab, (7.5, 0.0), (7.5, -2.0))
  expect drawn(tab) != as_it_was
  tab.press("escape")
  tab.pointer_up()
  expect drawn(tab) == as_it_was
  pull(tab, (15.0, 0.0), (12.0, 0.0))
  tab.fire_event(css(".drafting"), "pointercancel")
  tab.pointer_up()
  expect drawn(tab) == as_it_was and tab.is_disabled("Undo")
}

test "a point won't go where the aisle couldn't be walked" {
  tab = open_aisle()
  pull(tab, (0.0, 3.5), (8.0, 1.0))
  expect tab.texts(role(:alert)) == ["That corner would be too sharp for a train to follow."]
  tab.pointer_up()
  expect drawn(tab) == as_it_was and tab.count(role(:alert)) == 0
}

test "the keys move and remove a point" {
  tab = open_aisle()
  tab.press_in("Front", "right")
  tab.press_in("Door", "up")
  expect drawn(tab) == "0,3250 0,0 15250,0"
  tab.press_in("Corner 1", "delete")
  tab.press_in("Door", "delete")
  expect drawn(tab) == "0,3250 15250,0"
  expect tab.has_text(css(".toast"), "An aisle needs a door and a front.")
}
