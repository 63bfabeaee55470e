import test_tabs { css, in_row, role }
import ../helpers {
  chorus_figures, enter, example_figures, figures, grand_wedding, hers, move_down, open_music,
  own_music, plays, starts, with_chorus,
}
import ../rules/examples
import ../rules/saved_wedding

with test_tabs

test "each passage shows what's allowed, and how often it's played" {
  tab = open_music()
  expect plays(tab) == ["×1", "×3", "×1", "×1", "×1"]
  expect tab.texts(css(".entries small"))[..3]
    == ["1 phrase, 8 s · always once", "2 phrases, 16 s · 1 to 3 times", "1 phrase, 8 s · optional"]
}

test "when one repeat is taken away, the time is found in another" {
  // 102 s are needed, and 8 + 2 × 16 + 2 × 24 + 14 is 102.
  tab = open_music()
  tab.click("Edit First theme")
  tab.type("Play at most", "twice")
  expect plays(tab) == ["×1", "×2", "left out", "×2", "×1"]
  expect figures(tab) == example_figures
}

test "the least and the most never cross" {
  tab = open_music()
  tab.click("Edit Bridge")
  tab.type("Play at least", "3 times")
  expect tab.is_visible("1 phrase, 8 s · always 3 times")
  tab.type("Play at most", "twice")
  expect tab.is_visible("1 phrase, 8 s · always twice")
}

test "a longer last phrase moves the bride's start by as much" {
  tab = open_music()
  tab.click("Edit Cadence")
  enter(tab, "Phrase lengths", "8, 8.5")
  expect figures(tab) == ["0:08.0", "1:07.5", "1:44.5", "3 s"]
  enter(tab, "Phrase lengths", "8, soon")
  expect tab.has_text(role(:alert), "each from 0.5 to 600 seconds")
  expect figures(tab) == ["0:08.0", "1:07.5", "1:44.5", "3 s"]
}

test "the lead-in comes out of what's left over, until more music is needed" {
  tab = open_music()
  enter(tab, "Music before anyone enters", "8")
  expect figures(tab) == ["0:08.0", "1:05.0", "1:42.0", "0 s"]
  enter(tab, "Music before anyone enters", "8.1")
  expect figures(tab) == ["0:16.0", "1:13.0", "1:50.0", "7.9 s"]
}

test "counting people in takes less music" {
  // Wren leaves the front after 36.7 s, and Eleanor comes within 2.5 m of it after 32 s.
  tab = open_music()
  tab.click("Attendants enter as a phrase begins")
  expect figures(tab)[1..3] == ["0:49.0", "1:26.0"]
  expect starts(tab)[5] == "0:44.3"
}

test "a passage is added, named and removed" {
  tab = open_music()
  tab.click("Add a passage")
  expect tab.is_focused("Name")
  enter(tab, "Name", "Coda")
  expect tab.texts(css(".lane .passage")).last() == "Coda"
  expect plays(tab) == ["×1", "×2", "×1", "×1", "×1", "×1"]
  tab.click("Remove this passage")
  expect plays(tab) == ["×1", "×3", "×1", "×1", "×1"]
}

test "passages are put in another order" {
  tab = open_music()
  tab.click("Reorder")
  move_down(tab)
  tab.click("Keep this order")
  expect tab.texts(css(".entries b"))[..3] == ["First theme", "Intro", "Bridge"]
}

test "too many choices are refused, with a reason" {
  // The example has 12 arrangements, and each passage here multiplies that by 6.
  tab = open_music()
  for _ in 0..4 {
    tab.click("Add a passage")
    tab.type("Play at most", "6 times")
  }

  expect tab.has_text(css(".toast"), "too many ways to play it")
  expect tab.value("Play at most") == "1"
}

test "one slip in a list of phrases doesn't wipe out the list" {
  tab = open_music()
  tab.click("Edit Cadence")
  enter(tab, "Phrase lengths", "7.5, 8.2, 7.9, 8.1; 6.4, 9")
  expect tab.value("Phrase lengths") == "7.5, 8.2, 7.9, 8.1; 6.4, 9"
}

test "a list that's refused for any reason stays to be mended, and isn't planned with" {
  typed = each("8, soon", "8, 0.4", "8, 601", "8, -1", "", "1 ".repeat(33), "7,5 7,5")
  tab = open_music()
  tab.click("Edit Cadence")
  enter(tab, "Phrase lengths", "8, 8.5")
  planned = figures(tab)
  enter(tab, "Phrase lengths", typed)
  enter(tab, "Name", "Coda")
  expect tab.value("Phrase lengths") == typed and figures(tab) == planned
  expect tab.has_text(role(:alert), "Not used yet.")

  // It goes once it's mended, or the phrases change in some other way.
  if each(true, false) {
    enter(tab, "Phrase lengths", "8,8.5")
    expect tab.value("Phrase lengths") == "8, 8.5"
  } else {
    for _ in 0..2 { tab.click("Undo") }
    expect tab.value("Phrase lengths") == "8, 6"
  }

  expect tab.count(role(:alert)) == 0
}

test "a decimal comma in a list of phrases is refused, with the two ways to write it" {
  typed = each("7,5 7,5", "6,5", "8, 6,5", "6,5, 8")
  tab = open_music()
  tab.click("Edit Cadence")
  enter(tab, "Phrase lengths", typed)
  expect tab.value("Phrase lengths") == typed
  expect figures(tab) == example_figures and tab.is_disabled("Undo")
  expect tab.has_text(role(:alert), "“7.5”") and tab.has_text(role(:alert), "“7, 5”")
}

test "her own music is turned on, and entered as the first piece is" {
  tab = open_music()
  expect not tab.is_checked(own_music) and not tab.is_visible("Their piece")
  tab.click(own_music)
  expect ["Break between the pieces", "Music before they enter"].map(it => tab.value(it))
    == ["5", "5"]
  enter(tab, "Their piece", "Bridal Chorus")
  tab.click("Edit Passage 6")
  for at, (name, phrases, least, most) in [
    ("Fanfare", "6", "once", "once"),
    ("Verse", "10, 10", "once", "3 times"),
    ("Middle", "12", "can be left out", "once"),
    ("Ending", "9", "once", "once"),
  ] {
    if at > 0 { tab.click(hers("Add a passage")) }
    enter(tab, "Name", name)
    enter(tab, "Phrase lengths", phrases)
    tab.type("Play at least", least)
    tab.type("Play at most", most)
  }

  expect figures(tab) == chorus_figures
  expect plays(tab) == ["×1", "×3", "×1", "×1", "×1", "×1", "×1", "×1", "×1"]
  expect tab.stored(:local, "wedding") == saved_wedding.write(with_chorus())
}

test "the break and her lead-in move only her piece" {
  tab = open_music(with_chorus())
  enter(tab, "Break between the pieces", "120")
  enter(tab, "Music before they enter", "12")
  expect figures(tab) == chorus_figures[..4] + ["3:42.0", "4:00.0", "4:37.0", "6 s"]
  enter(tab, "Break between the pieces", "120.1")
  expect tab.has_text(role(:alert), "Enter 0 to 120 s.")
  enter(tab, "Break between the pieces", "0")
  expect figures(tab)[4] == "1:42.0"
  for _ in 0..3 { tab.click("Undo") }
  expect figures(tab) == chorus_figures
}

test "turning her music off gives the plan without it, and Undo brings it back for good" {
  tab = open_music(with_chorus())
  tab.click("Edit Middle")
  tab.click(own_music)
  expect figures(tab) == example_figures and plays(tab).size == 5
  tab.click("Undo")
  expect figures(tab) == chorus_figures and tab.is_checked(own_music)
  tab.reload()
  tab.click("Music")
  expect figures(tab) == chorus_figures and tab.value("Their piece") == "Bridal Chorus"
}

test "another tab can turn her music off while one of her fields is being typed in" {
  tab = open_music(with_chorus())
  tab.click("Edit Middle")
  tab.type(each("Name", "Their piece", "Break between the pieces"), "7")
  tab.store(:local, "wedding", saved_wedding.write(examples.example()))
  tab.click("People")
  expect figures(tab) == example_figures and tab.is_disabled("Undo")
}

test "a passage that's named like one in the other piece is numbered in both" {
  tab = open_music(with_chorus())
  tab.click("Edit Fanfare")
  enter(tab, "Name", "Intro")
  expect tab.texts(css(".entries b")) == [
    "Intro #1", "First theme", "Bridge", "Famous variation", "Cadence", "Intro #2", "Verse",
    "Middle", "Ending",
  ]
  tab.click("Cue sheets")
  expect tab.texts(css(".music-cues tr:first-child td:first-child")) == ["Intro #1", "Intro #2"]
}

test "her passages are put in another order, and the first piece's stay" {
  tab = open_music(with_chorus())
  tab.click(hers("Reorder"))
  move_down(tab)
  tab.click("Keep this order")
  expect tab.texts(css(".entries b"))[..7]
    == ["Intro", "First theme", "Bridge", "Famous variation", "Cadence", "Verse", "Fanfare"]
}

test "the limits on passages and arrangements are each piece's own" {
  // The Chorus has 6 arrangements, and each passage here multiplies that by 6. The example has 12.
  tab = open_music(with_chorus())
  for added in 1..=4 {
    tab.click(hers("Add a passage"))
    tab.type("Play at most", "6 times")
    expect tab.value("Play at most") == if added < 4 { "6" } else { "1" }
  }

  expect tab.has_text(css(".toast"), "too many ways to play it")
  full = open_music(with_chorus(music: grand_wedding().first_piece.music))
  expect full.is_disabled(hers("Add a passage"))
    and full.is_enabled(in_row("The piece", "Add a passage"))
}
