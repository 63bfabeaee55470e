import test_tabs { css, open_tab }
import ./helpers { open_with, with_chorus }
import ./rules/examples

with test_tabs

test "the page opens on an example that's already planned" {
  tab = open_tab("/")
  expect tab.is_visible("Eleanor reaches the front on the last note")
  expect tab.texts(css(".verdict dd")) == ["0:08.0", "1:05.0", "1:42.0", "3 s"]
  expect tab.texts(css(".verdict p"))
    == ["Play First theme 3 times. 3 s of music is left over, and is heard before the first entry."]
}

test "the bride's train bends around the corner" {
  // Ten seconds in, she's 5 m from the door and 1.5 m past the corner, with 3.2 m of train.
  tab = open_tab("/")
  expect tab.attribute(css(".finale .seam"), "points") == "0,1700 0,0 1500,0"

  // The two sides of its outline meet at its end.
  expect (tab.attribute(css(".finale .train"), "points") else "").contains(" 0,1700 0,1700 ")
}

test "a gap that reaches past the front follows the person who has turned aside" {
  // Wren is 10.45 m from the door, and Theo left the front for his right 1.3 s ago.
  tab = open_tab("/")
  expect tab.attribute(css("g:nth-child(1 of .room) polyline"), "points")
    == "6950,0 15000,0 15000,975"
  expect tab.texts(css(".room text")) == ["9.0 m", "5.5 m"]
}

test "each screen fits a phone" {
  tab = open_with(each(examples.example(), with_chorus()))
  tab.resize(360, 740)
  for control in [
    "Edit Eleanor", "Music", "Edit Bridge", "Aisle", "Draw a new aisle", "Cue sheets",
  ] {
    tab.click(control)
    expect not tab.overflows_horizontally(css("html"))
  }

  tab.click("Back")
  expect tab.is_visible("Eleanor reaches the front on the last note")
}

test "no run of clicks and typing breaks the page" {
  set_time_limit(120s)
  tab = open_tab("/")
  tab.set_frame_rate(2)
  tab.run_random_steps(120)
}

test "no run of clicks and typing breaks the page when there are two pieces" {
  set_time_limit(120s)
  tab = open_with(with_chorus())
  tab.set_frame_rate(2)
  tab.click("Music")
  tab.run_random_steps(80)
}
