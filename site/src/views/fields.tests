import test_tabs { BrowserTab, css, open_tab, wait }
import ../helpers { enter, hers, open_with, order, starts, with_our_song }

with test_tabs

test "a click that leaves a mistyped field still lands on its button" {
  tab = open_tab("/")
  tab.click("Edit Priya")
  tab.type("Pause at the front", "a while")
  tab.point_at("Remove this person", 20.0, 4.0)
  tab.pointer_down()
  tab.pointer_up()
  expect order(tab)[0] == "Jonah"
}

test "no field moves the editor's controls, whether it refuses an entry or takes one" {
  set_time_limit(120s)
  tab = open_tab("/")
  tab.resize(1280, 1400)
  for (screen, form, fields) in [
    ("People", "Edit Priya", ["Pace", "Train", "Pause at the front", "Gap between people"][..]),
    ("Music", "Edit Bridge", ["Phrase lengths", "Music before anyone enters"][..]),
    ("Aisle", "Aisle", ["Door to corner 1"][..]),
  ] {
    tab.click(screen)
    tab.click(form)
    controls = css(".editor :is(button, input, select)")
    before = tab.bounding_boxes(controls)
    for field in fields {
      for typed in ["soon", "1.5"] {
        enter(tab, field, typed)
        expect tab.count(css(".editor [role=alert]")) == if typed == "soon" { 1 } else { 0 }
        expect tab.bounding_boxes(controls) == before
      }
    }
  }
}

test "neither message about a list of phrases moves the controls" {
  set_time_limit(120s)
  tab = open_tab("/")
  for control in ["Music", "Edit Bridge"] { tab.click(control) }

  // At about 460 pixels, one of them fits on a line and the other doesn't.
  for width in [320, 440, 460, 480, 540] {
    tab.resize(width, 2400)
    before = tab.bounding_box("Remove this passage")
    for typed in ["soon", "7,5", "8"] {
      enter(tab, "Phrase lengths", typed)
      expect tab.bounding_box("Remove this passage") == before
    }
  }
}

test "no message about where to begin moves the controls" {
  set_time_limit(120s)
  tab = open_tab("/")
  tab.click("Music")
  for width in [320, 390, 460, 540, 1280] {
    tab.resize(width, 2400)
    before = tab.bounding_box("Edit Intro")
    for typed in ["soon", "5:00", "0:16", "0"] {
      enter(tab, "Begin at", typed)
      expect tab.bounding_box("Edit Intro") == before
    }
  }
}

fn messages(tab: BrowserTab) -> List<Text> { tab.texts(css(".toast")) }

fn type_train_and_click_theo(tab: BrowserTab, train: Str) {
  tab.click("Edit Maya")
  tab.type("Train", train)
  tab.click("Edit Theo")
  expect tab.value("Name") == "Theo"
}

test "a train that's refused as its form closes is reported, until that's dismissed" {
  tab = open_tab("/")
  type_train_and_click_theo(tab, "300 cm")
  expect starts(tab)[4] == "0:48.0"
  wait(1m)
  report = "“300 cm” wasn’t used in “Train” for Maya. Enter 0 to 10 m."
  expect messages(tab) == [report]
  type_train_and_click_theo(tab, "3")
  expect starts(tab)[4] == "0:56.0" and messages(tab) == [report]
  tab.click("Dismiss")
  wait(1s)
  expect messages(tab).is_empty()
}

test "a list of phrases that's refused as another passage is opened is reported" {
  tab = open_tab("/")
  for control in ["Music", "Edit Intro"] { tab.click(control) }
  tab.type("Phrase lengths", "8 s, 8 s, 6.5 s")
  tab.click("Edit First theme")
  expect tab.value("Name") == "First theme"
  expect messages(tab) == [
    "“8 s, 8 s, 6.5 s” wasn’t used in “Phrase lengths” for Intro. Enter up to 32 lengths, each from 0.5 to 600 seconds.",
  ]
}

test "a new person's train that's refused as another is added is reported" {
  tab = open_tab("/")
  tab.click("Add a person")
  tab.type("Train", "90 cm")
  tab.click("Add a person")
  expect order(tab)[6..] == ["Walker 7", "Walker 8", "Eleanor"]
  expect messages(tab) == ["“90 cm” wasn’t used in “Train” for Walker 7. Enter 0 to 10 m."]
}

test "a time that's refused on the way to the cue sheets is reported, and that isn't printed" {
  tab = open_with(with_our_song())
  tab.click("Music")
  tab.type(hers("Begin at"), "2:30")
  tab.click("Cue sheets")
  expect tab.is_visible("At the door")
  expect messages(tab) == [
    "“2:30” wasn’t used in “Begin at” for Our Song. 2:30.0 is partway through a passage, and only whole ones are played. Try 2:12.0 or 2:32.0.",
  ]
  tab.set_printing(true)
  expect tab.is_visible("At the door") and not tab.screen().contains("2:30")
  tab.set_printing(false)
  expect tab.screen().contains("2:30")
}
