import test_tabs { BrowserTab, css, open_tab, role }
import ../helpers { enter, example_figures, example_order, figures, move_down, order, starts }

with test_tabs

test "the list shows each person's pace and train" {
  tab = open_tab("/")
  expect tab.texts(css(".facts")) == [
    "0.65 m/s",
    "0.7 m/s",
    "0.65 m/s 0.4 m train",
    "0.6 m/s 0.9 m train",
    "0.75 m/s",
    "0.55 m/s",
    "0.5 m/s 3.2 m train",
  ]
}

test "a slower bride starts earlier, and still arrives on the last note" {
  // At 0.4 m/s, 18.5 m takes 46.3 s, so the music needs another 8 s.
  tab = open_tab("/")
  tab.click("Edit Eleanor")
  enter(tab, "Pace", "0.4")
  expect tab.is_visible("46.3 s to the front")
  expect figures(tab) == ["0:08.0", "1:03.7", "1:50.0", "3 s"]
}

test "the fastest walker doesn't move up the order" {
  tab = open_tab("/")
  tab.click("Edit Wren")
  enter(tab, "Pace", "2")
  expect order(tab) == example_order
  expect starts(tab) == starts(tab).sorted()
}

test "a longer train and a longer pause each hold the next person back" {
  // Eleanor is slower than Wren, so Wren needs (gap + train) / 0.55 m/s to get clear of the door.
  tab = open_tab("/")
  tab.click("Edit Wren")
  enter(tab, "Train", "3")
  expect starts(tab)[5..] == ["0:56.0", "1:13.0"]
  enter(tab, "Train", "0")
  expect figures(tab) == example_figures

  // Wren takes 33.7 s and stands for 20 s, and by then Eleanor may have had 32 s of her walk.
  enter(tab, "Pause at the front", "20")
  expect starts(tab)[5..] == ["0:56.0", "1:21.0"]
}

test "someone can wait until the aisle is clear" {
  tab = open_tab("/")
  tab.click("Edit Eleanor")
  tab.click("Waits until the aisle is clear")
  expect tab.is_checked("Waits until the aisle is clear")

  // Wren takes 33.7 s and pauses for 3 s, which leaves too little music to wait for phrases.
  expect starts(tab)[5..] == ["0:44.3", "1:21.0"]
  expect tab.has_text(role(:alert), "so they’re counted in")
}

test "a number that can't be used is refused, and the plan stays as it was" {
  tab = open_tab("/")
  tab.click("Edit Priya")
  for typed in ["0", "", "quick", "2.5"] {
    enter(tab, "Pace", typed)
    expect tab.texts(role(:alert)) == ["Enter 0.2 to 2 m/s."]
    expect tab.value("Pace") == "0.65" and tab.is_disabled("Undo")
  }

  enter(tab, "Pace", "0,7")
  expect tab.count(role(:alert)) == 0 and tab.value("Pace") == "0.7"
}

test "a new person walks just ahead of the bride, and is ready to be named" {
  tab = open_tab("/")
  tab.click("Add a person")
  expect tab.is_focused("Name")
  expect order(tab)[5..] == ["Wren", "Walker 7", "Eleanor"]
  enter(tab, "Name", "Ines")
  expect order(tab)[5..] == ["Wren", "Ines", "Eleanor"]
}

test "a name that's half typed goes to the right person when another is opened" {
  tab = open_tab("/")
  tab.click("Edit Priya")
  tab.type("Name", "Pri")
  tab.click("Edit Jonah")
  expect order(tab)[..2] == ["Pri", "Jonah"] and tab.value("Name") == "Jonah"
}

test "turning the other way changes where everyone on that side stands" {
  tab = open_tab("/")
  tab.click("Edit Wren")
  tab.type("Then turns", "to their right")
  expect tab.attribute(css("circle:nth-child(1 of .place)"), "cy") == "-2200"
  expect tab.attribute(css("circle:nth-child(2 of .place)"), "cy") == "3800"
}

test "everyone but one can be removed" {
  tab = open_tab("/")
  for name in example_order[..6] {
    tab.click("Edit {name}")
    tab.click("Remove this person")
  }

  tab.click("Edit Eleanor")
  expect order(tab) == ["Eleanor"] and not tab.is_visible("Remove this person")
  expect figures(tab) == ["0:25.0", "0:25.0", "1:02.0", "20 s"]
}

test "a gap that the music has no time for is reported" {
  tab = open_tab("/")
  enter(tab, "Gap between people", "15")
  expect tab.is_visible("Too short by")
  expect tab.has_text(role(:alert), "Priya has to enter")
  expect figures(tab)[1..3] == ["1:29.0", "2:06.0"]
}

test "two fields that are changed one after the other are both kept" {
  tab = open_tab("/")
  tab.click("Edit Jonah")
  tab.type("Name", "Jo")
  tab.click("Waits until the aisle is clear")
  expect order(tab)[1] == "Jo" and tab.is_checked("Waits until the aisle is clear")
}

fn move_first_down(tab: BrowserTab) {
  tab.click("Change the order")
  move_down(tab)
}

test "the order changes only when a new one is agreed" {
  tab = open_tab("/")
  move_first_down(tab)
  expect order(tab) == example_order
  tab.click("Cancel")
  expect order(tab) == example_order
  move_first_down(tab)
  tab.click("Agree this order")
  expect order(tab) == ["Jonah", "Priya", "Clara", "Maya", "Theo", "Wren", "Eleanor"]
}

test "the order starts over if another tab removes someone meanwhile" {
  (first, second) = (open_tab("/"), open_tab("/"))
  move_first_down(first)
  second.click("Edit Clara")
  second.click("Remove this person")
  first.click("Agree this order")
  expect order(first) == ["Priya", "Jonah", "Maya", "Theo", "Wren", "Eleanor"]
}
