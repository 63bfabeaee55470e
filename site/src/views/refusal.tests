import test_tabs { BrowserTab, css, open_tab, wait }
import ../helpers {
  enter, example_figures, figures, hers, open_music, open_with, order, starts, with_our_song,
}

with test_tabs

fn messages(tab: BrowserTab) -> List<Text> {
  tab.texts(css(".toast")).map(words => words.replace(" ×", ""))
}

fn type_train_and_click_theo(tab: BrowserTab, train: Str) {
  tab.click("Edit Maya")
  tab.type("Train", train)
  tab.click("Edit Theo")
  expect tab.value("Name") == "Theo"
}

test "a train that's refused as its form closes is reported, until that's dismissed" {
  tab = open_tab("/")
  type_train_and_click_theo(tab, "300 cm")
  expect starts(tab)[4] == "0:48.0"
  wait(1m)
  report = "“300 cm” wasn’t used in “Train” for Maya. Enter 0 to 10 m."
  expect messages(tab) == [report]
  type_train_and_click_theo(tab, "3")
  expect starts(tab)[4] == "0:56.0" and messages(tab) == [report]
  tab.click("Dismiss")
  wait(1s)
  expect messages(tab).is_empty()
}

test "a list of phrases that's refused as another passage is opened is reported" {
  tab = open_tab("/")
  for control in ["Music", "Edit Intro"] { tab.click(control) }
  tab.type("Phrase lengths", "8 s, 8 s, 6.5 s")
  tab.click("Edit First theme")
  expect tab.value("Name") == "First theme"
  expect messages(tab) == [
    "“8 s, 8 s, 6.5 s” wasn’t used in “Phrase lengths” for Intro. Enter up to 32 lengths, each from 0.5 to 600 seconds.",
  ]
}

test "a new person's train that's refused as another is added is reported" {
  tab = open_tab("/")
  tab.click("Add a person")
  tab.type("Train", "90 cm")
  tab.click("Add a person")
  expect order(tab)[6..] == ["Walker 7", "Walker 8", "Eleanor"]
  expect messages(tab) == ["“90 cm” wasn’t used in “Train” for Walker 7. Enter 0 to 10 m."]
}

test "a time that's refused on the way to the cue sheets is reported, and that isn't printed" {
  tab = open_music(with_our_song())
  tab.type(hers("Begin at"), "2:30")
  tab.click("Cue sheets")
  expect tab.is_visible("At the door")
  expect messages(tab) == [
    "“2:30” wasn’t used in “Begin at” for Our Song. 2:30.0 is partway through a passage, and only whole ones are played. Try 2:12.0 or 2:32.0.",
  ]
  tab.set_printing(true)
  expect tab.is_visible("At the door") and not tab.screen().contains("2:30")
  tab.set_printing(false)
  expect tab.screen().contains("2:30")
}

// Each field that can refuse what's typed, in a plan where the last walker has Our Song. A leg is
// here twice, since its length can be refused for itself or for what it does to the aisle.
table Refuser | screen: Str | form: Str | label: Str | whose: Str | good: Str | bad: Str
    | reason: Str {
  pace        | "People" | "Maya"  | "Pace"                       | "Maya"           | "0.7"  | "slow" | "0.2 to 2 m/s"
  train       | "People" | "Maya"  | "Train"                      | "Maya"           | "3"    | "3 yd" | "0 to 10 m"
  pause       | "People" | "Priya" | "Pause at the front"         | "Priya"          | "4"    | "-1"   | "Enter 0 to"
  gap         | "People" | ""      | "Gap between people"         | "the procession" | "4"    | "21"   | "0.5 to 20 m"
  begin_at    | "Music"  | ""      | "Begin at"                   | "Our Song"       | "2:32" | "9:00" | "ends at 3:18.0"
  phrases     | "Music"  | "Verse" | "Phrase lengths"             | "Verse"          | "7, 5" | "6,5"  | "“7.5”"
  lead_in     | "Music"  | ""      | "Music before anyone enters" | "Canon in D"     | "7"    | "soon" | "Enter 0 to"
  her_lead_in | "Music"  | ""      | "Music before they enter"    | "Our Song"       | "7"    | "soon" | "Enter 0 to"
  silence     | "Music"  | ""      | "Break between the pieces"   | "the music"      | "7"    | "121"  | "0 to 120 s"
  leg         | "Aisle"  | ""      | "Door to corner 1"           | "the aisle"      | "4"    | "0.1"  | "1 to 200 m"
  aisle       | "Aisle"  | ""      | "Door to corner 1"           | "the aisle"      | "4"    | "199"  | "up to 200 m"
}

// Returns the field.
fn Refuser.open(self, tab: BrowserTab) -> Text {
  tab.click(@screen)
  if not @form.is_empty() { tab.click("Edit {@form}") }
  if self == :begin_at { hers(@label) } else { @label }
}

// What can take a reason off the screen. Undo does if it changes the field.
type Exit = other_editor | tab_and_other_editor | cue_sheets | undo | reload

fn Exit.follow(self, tab: BrowserTab, screen: Str) {
  if self == :tab_and_other_editor { tab.press("tab") }
  match self {
    :other_editor | :tab_and_other_editor =>
      tab.click(if screen == "Music" { "People" } else { "Music" })
    :cue_sheets => tab.click("Cue sheets")
    :undo => tab.click("Undo")
    :reload => tab.reload()
  }
}

test "whatever is typed is used or reported, however its field goes" {
  set_time_limit(120s)
  field = each(Refuser.all)
  tab = open_with(with_our_song())
  for exit in Exit.all {
    // What's used is saved with no message.
    before = tab.stored(:local, "wedding")
    target = field.open(tab)
    tab.type(target, field.good)
    tab.press("tab")
    used = tab.stored(:local, "wedding")
    expect used != before and messages(tab).is_empty()

    tab.type(target, field.bad)
    exit.follow(tab, field.screen)
    wait(1m)
    expect tab.stored(:local, "wedding") == if exit == :undo { before } else { used }
    [report] = messages(tab) else panic("{exit.name} left {messages(tab).size} messages")
    expect [field.whose, field.label, "“{field.bad}”", field.reason].all(it => report.contains(it))

    // It's said just once.
    tab.store(:local, "wedding", before else panic("nothing is saved"))
    tab.reload()
    expect messages(tab).is_empty()
  }
}

test "a refusal that was shown on Enter, or has been mended, isn't reported again" {
  set_time_limit(120s)
  field = each(Refuser.all)
  for is_mended in [false, true] {
    tab = open_with(with_our_song())
    target = field.open(tab)
    tab.type(target, field.bad)
    tab.press(if is_mended { "tab" } else { "enter" })
    expect tab.screen().contains(field.reason)
    if is_mended { tab.type(target, field.good) }
    tab.click("Cue sheets")
    wait(1m)
    expect messages(tab).is_empty()
    tab.close()
  }
}

test "a report that quotes a long text fits a phone, so that it can be dismissed" {
  tab = open_tab("/")
  tab.resize(360, 640)
  type_train_and_click_theo(tab, "8;".repeat(40))
  button = tab.bounding_box("Dismiss")
  expect button.x + button.width <= 360.0
}

test "each refusal that a reload takes away is reported on the next visit, and only then" {
  tab = open_tab("/")
  tab.click("Edit Priya")
  tab.type("Train", "long")
  tab.press("tab")
  tab.type("Pause at the front", "")
  tab.reload()

  // The newer message is listed first.
  expect messages(tab) == [
    "An empty entry wasn’t used in “Pause at the front” for Priya. Enter 0 to 120 s.",
    "“long” wasn’t used in “Train” for Priya. Enter 0 to 10 m.",
  ]
  tab.reload()
  expect messages(tab).is_empty() and figures(tab) == example_figures
  expect tab.has_text(css(".subtitle"), "This is an example")
}

test "a leg's own limits are given under its field, and the whole aisle's in a message" {
  tab = open_tab("/")
  tab.click("Aisle")
  enter(tab, "Corner 1 to front", "0.5")
  expect tab.texts(css(".editor [role=alert]")) == ["Enter 1 to 200 m."]
    and messages(tab).is_empty()
  enter(tab, "Corner 1 to front", "199")
  expect messages(tab) == ["An aisle can be up to 200 m (656 ft) long."]
  expect tab.count(css(".editor [role=alert]")) == 0 and tab.value("Corner 1 to front") == "15"
}
