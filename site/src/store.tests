import test_tabs { css, open_tab, role }
import ./helpers { enter, example_figures, figures, open_music, own_music }

with test_tabs

const gap = "Gap between people"

test "a change is still there after a reload" {
  tab = open_tab("/")
  enter(tab, gap, "4")
  changed = figures(tab)
  tab.reload()
  expect tab.value(gap) == "4" and figures(tab) == changed and changed != example_figures
}

test "changes are undone and redone one at a time" {
  tab = open_tab("/")
  enter(tab, gap, "4")
  enter(tab, gap, "4.0")
  enter(tab, gap, "5")
  tab.click("Undo")
  expect tab.value(gap) == "4"
  tab.click("Undo")
  expect figures(tab) == example_figures and tab.is_disabled("Undo")
  tab.click("Redo")
  tab.reload()
  expect tab.value(gap) == "4"
}

test "two tabs share the plan, and neither can undo the other's work" {
  (first, second) = (open_tab("/"), open_tab("/"))
  enter(first, gap, "4")
  second.click("Add a person")
  expect second.value(gap) == "4"
  expect first.is_visible("Edit Walker 7") and first.is_disabled("Undo")
}

test "a damaged save is reported" {
  tab = open_tab("/")
  enter(tab, gap, "4")
  damaged = (tab.stored(:local, "wedding") else "").replace(`"pace":65`, `"pace":0`)
  tab.store(:local, "wedding", damaged)
  tab.reload()
  expect tab.has_text(role(:alert), "couldn’t be read") and figures(tab) == example_figures
}

test "the page can still be used when nothing can be saved" {
  tab = open_tab("/")
  tab.set_storage_full(true)
  enter(tab, gap, "4")
  expect tab.value(gap) == "4" and figures(tab) != example_figures
}

test "the keys undo and redo" {
  tab = open_tab("/")
  tab.click("Add a person")
  tab.press_in("Play", "ctrl+z")
  expect not tab.is_visible("Edit Walker 7")
  tab.press("ctrl+shift+z")
  expect tab.is_visible("Edit Walker 7")
}

test "a name that's still being typed is there after a reload" {
  tab = open_tab("/")
  tab.click("Add a person")
  tab.type("Name", "Ines")
  tab.reload()
  expect tab.is_visible("Edit Ines")
}

test "a gap that's still being typed is the one that's printed" {
  tab = open_tab("/")
  tab.type(gap, "4")
  tab.fire_event(css("body"), "beforeprint")
  expect figures(tab) != example_figures
}

test "whatever field is being typed in, leaving the page saves what Enter would have" {
  set_time_limit(120s)
  (screen, form, field) = each(
    ("People", "Edit Maya", "Name"),
    ("People", "Edit Maya", "Role"),
    ("People", "Edit Maya", "Pace"),
    ("People", "Edit Maya", "Train"),
    ("People", "Edit Maya", "Pause at the front"),
    ("People", "People", gap),
    ("Music", "Music", "The piece"),
    ("Music", "Music", "Music before anyone enters"),
    ("Music", "Edit Bridge", "Name"),
    ("Music", "Edit Bridge", "Phrase lengths"),
    ("Music", own_music, "Break between the pieces"),
    ("Music", own_music, "Their piece"),
    ("Music", own_music, "Music before they enter"),
    ("Aisle", "Aisle", "Door to corner 1"),
    ("People", "Cue sheets", "Whose wedding"),
  )

  (entered, left) = (open_tab("/"), open_tab("/", browser: "phone"))
  for tab in [entered, left] {
    tab.click(screen)
    tab.click(form)
    tab.type(field, "1.5")
  }

  entered.press("enter")
  left.reload()
  expect left.stored(:local, "wedding") is not none
  expect left.stored(:local, "wedding") == entered.stored(:local, "wedding")
}

test "a time to begin at that's still being typed is there after a reload" {
  tab = open_music()
  tab.type("Begin at", "0:08")
  tab.reload()
  expect tab.has_text(css(".verdict p"), "Begin 0:08.0 into the piece")
}
