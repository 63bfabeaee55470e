import random
import test_tabs { BrowserTab, css, open_tab, role }

with test_tabs

fn start_drawing() -> BrowserTab {
  tab = open_tab("/")
  tab.click("Aisle")
  tab.click("Draw a new aisle")
  tab
}

// The places are in meters.
fn click_at(tab: BrowserTab, places: [(F64, F64)]) {
  for (x, y) in places {
    tab.point_at(css(".drafting"), x * 1000.0, y * 1000.0)
    tab.pointer_down()
    tab.pointer_up()
  }
}

test "an aisle is drawn from the door to the front, with square corners" {
  tab = start_drawing()
  click_at(tab, [(4.0, 12.0)])
  expect tab.is_disabled("Finish")
  click_at(tab, [(4.1, 6.0), (20.0, 5.9)])
  tab.click("Finish")
  expect tab.attribute(css(".runner"), "points") == "4000,12000 4000,6000 20000,6000"
  expect tab.texts(css(".total b")) == ["22 m"]
}

test "clicking the last point again finishes the aisle, once there is one" {
  tab = start_drawing()
  click_at(tab, [(4.0, 6.0), (4.0, 6.0), (14.0, 6.0), (14.0, 6.0)])
  expect tab.value("Door to front") == "10"
}

test "a point that would cross the aisle is refused, and one can be taken back" {
  tab = start_drawing()
  click_at(tab, [(4.0, 6.0), (14.0, 6.0), (14.0, 10.0), (9.0, 10.0), (9.0, 2.0)])
  expect tab.texts(role(:alert)) == ["The aisle would run into itself there."]
  tab.click("Take back")
  tab.click("Finish")
  expect tab.texts(css(".total b")) == ["14 m"]
}

test "a drawing that's abandoned leaves the old aisle" {
  tab = start_drawing()
  click_at(tab, [(4.0, 6.0), (14.0, 6.0)])
  tab.press("escape")
  tab.click("Draw a new aisle")
  click_at(tab, [(4.0, 6.0), (14.0, 6.0)])
  tab.click("People")
  tab.click("Aisle")
  expect tab.is_visible("Draw a new aisle") and tab.texts(css(".total b")) == ["18.5 m"]
}

test "an aisle can be drawn with the keys alone" {
  tab = start_drawing()
  for key in ["enter", "up", "up", "enter", "right", "right", "right", "enter", "enter"] {
    tab.press(key)
  }

  expect tab.attribute(css(".runner"), "points") == "4000,8000 4000,6000 7000,6000"
}

test "undoing a point doesn't undo what was done before the drawing" {
  tab = open_tab("/")
  for control in ["Add a person", "Aisle", "Draw a new aisle"] { tab.click(control) }
  for key in ["enter", "right", "right", "enter", "up", "enter", "ctrl+z"] { tab.press(key) }
  for control in ["Finish", "People"] { tab.click(control) }
  expect tab.is_visible("Edit Walker 7")
  tab.click("Aisle")
  expect tab.attribute(css(".runner"), "points") == "4000,8000 6000,8000"
}

type Step = place | take_back | undo_key | undo_button | redo_key | redo_button

test "nothing that's done to a drawing changes the plan, or what can be undone afterward" {
  var chance = random.new(each(1, 2, 3))
  choices = List.filled(2, Step.place) + Step.all
  steps = List.filled_by(24, _ => choices[chance.below(choices.size)])
  tab = open_tab("/")
  for control in ["Add a person", "Add a person", "Undo"] { tab.click(control) }
  saved = tab.stored(:local, "wedding")
  for control in ["Aisle", "Draw a new aisle"] { tab.click(control) }

  var placed = 0
  for step in steps {
    match step {
      :place => for key in ["right", "enter"] { tab.press_in(css(".drafting"), key) }
      :take_back => if tab.is_enabled("Take back") { tab.click("Take back") }
      :undo_key => tab.press("ctrl+z")
      :undo_button => if tab.is_enabled("Undo") { tab.click("Undo") }
      :redo_key => tab.press("ctrl+shift+z")
      :redo_button => if tab.is_enabled("Redo") { tab.click("Redo") }
    }

    if step == :place { placed += 1 }
    if step is :take_back | :undo_key | :undo_button { placed = max(placed - 1, 0) }
    expect tab.stored(:local, "wedding") == saved
    expect (tab.attribute(css(".drawn"), "points") else "").words().list().size == placed
  }

  for control in ["People", "Redo"] { tab.click(control) }
  expect tab.is_visible("Edit Walker 8")
  for control in ["Undo", "Undo"] { tab.click(control) }
  expect not tab.is_visible("Edit Walker 7")
}
