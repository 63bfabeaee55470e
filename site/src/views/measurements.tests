import test_tabs { css }
import ../helpers { enter, example_figures, figures, open_aisle }

with test_tabs

test "a measured leg changes the drawing and the plan" {
  // The bride's 16 m take 32 s, and she can still follow Wren, who starts at 56 s, with 8 s less
  // music.
  tab = open_aisle()
  enter(tab, "Corner 1 to front", "12.5")
  expect tab.texts(css(".total b")) == ["16 m"]
  expect tab.texts(css(".leg-length")) == ["3.5 m", "12.5 m"]
  expect figures(tab)[1..3] == ["1:02.0", "1:34.0"]
}

test "a corner is added and removed" {
  tab = open_aisle()
  tab.click("Add a corner after corner 1")
  expect tab.texts(css(".leg-length")) == ["3.5 m", "7.5 m", "7.5 m"]
  tab.click("Remove corner 1")
  expect tab.attribute(css(".runner"), "points") == "0,3500 7500,0 15000,0"
}

test "an aisle that would be too long is refused" {
  tab = open_aisle()
  enter(tab, "Corner 1 to front", "199")
  expect tab.has_text(css(".toast"), "up to 200 m") and tab.value("Corner 1 to front") == "15"
}

test "a ready-made shape replaces the aisle" {
  tab = open_aisle()
  tab.click("Straight")
  expect tab.value("Door to front") == "15"
}

test "feet change how things are shown and read, but not the plan" {
  tab = open_aisle()
  tab.type("Measure in", "feet")
  expect tab.texts(css(".total b")) == ["60.7 ft"] and figures(tab) == example_figures
  tab.click("People")
  tab.click("Edit Eleanor")
  expect (tab.value("Pace"), tab.value("Train")) == ("1.6", "10.5")
  enter(tab, "Train", "10")
  expect tab.attribute(css(".finale .seam"), "points") == "0,1548 0,0 1500,0"
}
