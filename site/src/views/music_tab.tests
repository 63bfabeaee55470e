import test_tabs { role }
import ../helpers {
  chorus_figures, enter, example_figures, figures, hers, open_music, own_music, plays, starts,
  with_chorus,
}
import ../rules/examples
import ../rules/saved_wedding

with test_tabs

test "the lead-in comes out of what's left over, until more music is needed" {
  tab = open_music()
  enter(tab, "Music before anyone enters", "8")
  expect figures(tab) == ["0:08.0", "1:05.0", "1:42.0", "0 s"]
  enter(tab, "Music before anyone enters", "8.1")
  expect figures(tab) == ["0:16.0", "1:13.0", "1:50.0", "7.9 s"]
}

test "counting people in takes less music" {
  // Wren leaves the front after 36.7 s, and Eleanor comes within 2.5 m of it after 32 s.
  tab = open_music()
  tab.click("Attendants enter as a phrase begins")
  expect figures(tab)[1..3] == ["0:49.0", "1:26.0"]
  expect starts(tab)[5] == "0:44.3"
}

test "her own music is turned on, and entered as the first piece is" {
  tab = open_music()
  expect not tab.is_checked(own_music) and not tab.is_visible("Their piece")
  tab.click(own_music)
  expect ["Break between the pieces", "Music before they enter"].map(it => tab.value(it))
    == ["5", "5"]
  enter(tab, "Their piece", "Bridal Chorus")
  tab.click("Edit Passage 6")
  for at, (name, phrases, least, most) in [
    ("Fanfare", "6", "once", "once"),
    ("Verse", "10, 10", "once", "3 times"),
    ("Middle", "12", "can be left out", "once"),
    ("Ending", "9", "once", "once"),
  ] {
    if at > 0 { tab.click(hers("Add a passage")) }
    enter(tab, "Name", name)
    enter(tab, "Phrase lengths", phrases)
    tab.type("Play at least", least)
    tab.type("Play at most", most)
  }

  expect figures(tab) == chorus_figures
  expect plays(tab) == ["×1", "×3", "×1", "×1", "×1", "×1", "×1", "×1", "×1"]
  expect tab.stored(:local, "wedding") == saved_wedding.write(with_chorus())
}

test "the break and her lead-in move only her piece" {
  tab = open_music(with_chorus())
  enter(tab, "Break between the pieces", "120")
  enter(tab, "Music before they enter", "12")
  expect figures(tab) == chorus_figures[..4] + ["3:42.0", "4:00.0", "4:37.0", "6 s"]
  enter(tab, "Break between the pieces", "120.1")
  expect tab.has_text(role(:alert), "Enter 0 to 120 s.")
  enter(tab, "Break between the pieces", "0")
  expect figures(tab)[4] == "1:42.0"
  for _ in 0..3 { tab.click("Undo") }
  expect figures(tab) == chorus_figures
}

test "turning her music off gives the plan without it, and Undo brings it back for good" {
  tab = open_music(with_chorus())
  tab.click("Edit Middle")
  tab.click(own_music)
  expect figures(tab) == example_figures and plays(tab).size == 5
  tab.click("Undo")
  expect figures(tab) == chorus_figures and tab.is_checked(own_music)
  tab.reload()
  tab.click("Music")
  expect figures(tab) == chorus_figures and tab.value("Their piece") == "Bridal Chorus"
}

test "another tab can turn her music off while one of her fields is being typed in" {
  tab = open_music(with_chorus())
  tab.click("Edit Middle")
  tab.type(each("Name", "Their piece", "Break between the pieces"), "7")
  tab.store(:local, "wedding", saved_wedding.write(examples.example()))
  tab.click("People")
  expect figures(tab) == example_figures and tab.is_disabled("Undo")
}
