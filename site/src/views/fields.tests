import test_tabs { css, open_tab }
import ../helpers { enter, open_music, order }

with test_tabs

test "a click that leaves a mistyped field still lands on its button" {
  tab = open_tab("/")
  tab.click("Edit Priya")
  tab.type("Pause at the front", "a while")
  tab.point_at("Remove this person", 20.0, 4.0)
  tab.pointer_down()
  tab.pointer_up()
  expect order(tab)[0] == "Jonah"
}

test "no field moves the editor's controls, whether it refuses what's typed or takes it" {
  set_time_limit(120s)
  tab = open_tab("/")
  tab.resize(1280, 1400)
  for (screen, form, fields) in [
    ("People", "Edit Priya", ["Pace", "Train", "Pause at the front", "Gap between people"][..]),
    ("Music", "Edit Bridge", ["Phrase lengths", "Music before anyone enters"][..]),
    ("Aisle", "Aisle", ["Door to corner 1"][..]),
  ] {
    tab.click(screen)
    tab.click(form)
    controls = css(".editor :is(button, input, select)")
    before = tab.bounding_boxes(controls)
    for field in fields {
      for typed in ["soon", "1.5"] {
        enter(tab, field, typed)
        expect tab.count(css(".editor [role=alert]")) == if typed == "soon" { 1 } else { 0 }
        expect tab.bounding_boxes(controls) == before
      }
    }
  }
}

test "neither message about a list of phrases moves the controls" {
  set_time_limit(120s)
  tab = open_tab("/")
  for control in ["Music", "Edit Bridge"] { tab.click(control) }

  // At about 460 pixels, one of them fits on a line and the other doesn't.
  for width in [320, 440, 460, 480, 540] {
    tab.resize(width, 2400)
    before = tab.bounding_box("Remove this passage")
    for typed in ["soon", "7,5", "8"] {
      enter(tab, "Phrase lengths", typed)
      expect tab.bounding_box("Remove this passage") == before
    }
  }
}

test "no message about where to begin moves the controls" {
  set_time_limit(120s)
  tab = open_music()
  for width in [320, 390, 460, 540, 1280] {
    tab.resize(width, 2400)
    before = tab.bounding_box("Edit Intro")
    for typed in ["soon", "5:00", "0:16", "0"] {
      enter(tab, "Begin at", typed)
      expect tab.bounding_box("Edit Intro") == before
    }
  }
}
