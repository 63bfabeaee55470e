import test_tabs { open_tab }
import ../helpers { order }

with test_tabs

test "a click that leaves a mistyped field still lands on its button" {
  tab = open_tab("/")
  tab.click("Edit Priya")
  tab.type("Pause at the front", "a while")
  tab.point_at("Remove this person", 20.0, 4.0)
  tab.pointer_down()
  tab.pointer_up()
  expect order(tab)[0] == "Jonah"
}
