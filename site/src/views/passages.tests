import test_tabs { css, in_row }
import ../helpers { enter, grand_wedding, hers, move_down, open_music, plays, with_chorus }

with test_tabs

test "each passage shows what's allowed, and how often it's played" {
  tab = open_music()
  expect plays(tab) == ["×1", "×3", "×1", "×1", "×1"]
  expect tab.texts(css(".items small"))[..3]
    == ["1 phrase, 8 s · always once", "2 phrases, 16 s · 1 to 3 times", "1 phrase, 8 s · optional"]
}

test "a passage is added, named and removed" {
  tab = open_music()
  tab.click("Add a passage")
  expect tab.is_focused("Name")
  enter(tab, "Name", "Coda")
  expect tab.texts(css(".lane .passage")).last() == "Coda"
  expect plays(tab) == ["×1", "×2", "×1", "×1", "×1", "×1"]
  tab.click("Remove this passage")
  expect plays(tab) == ["×1", "×3", "×1", "×1", "×1"]
}

test "passages are put in another order" {
  tab = open_music()
  tab.click("Reorder")
  move_down(tab)
  tab.click("Keep this order")
  expect tab.texts(css(".items b"))[..3] == ["First theme", "Intro", "Bridge"]
}

test "too many choices are refused, with a reason" {
  // The example has 12 arrangements, and each passage here multiplies that by 6.
  tab = open_music()
  for _ in 0..4 {
    tab.click("Add a passage")
    tab.type("Play at most", "6 times")
  }

  expect tab.has_text(css(".toast"), "too many ways to play it")
  expect tab.value("Play at most") == "1"
}

test "a passage that's named like one in the other piece is numbered in both" {
  tab = open_music(with_chorus())
  tab.click("Edit Fanfare")
  enter(tab, "Name", "Intro")
  expect tab.texts(css(".items b")) == [
    "Intro #1", "First theme", "Bridge", "Famous variation", "Cadence", "Intro #2", "Verse",
    "Middle", "Ending",
  ]
  tab.click("Cue sheets")
  expect tab.texts(css(".music-cues tr:first-child td:first-child")) == ["Intro #1", "Intro #2"]
}

test "her passages are put in another order, and the first piece's stay" {
  tab = open_music(with_chorus())
  tab.click(hers("Reorder"))
  move_down(tab)
  tab.click("Keep this order")
  expect tab.texts(css(".items b"))[..7]
    == ["Intro", "First theme", "Bridge", "Famous variation", "Cadence", "Verse", "Fanfare"]
}

test "the limits on passages and arrangements are each piece's own" {
  // The Chorus has 6 arrangements, and each passage here multiplies that by 6. The example has 12.
  tab = open_music(with_chorus())
  for added in 1..=4 {
    tab.click(hers("Add a passage"))
    tab.type("Play at most", "6 times")
    expect tab.value("Play at most") == if added < 4 { "6" } else { "1" }
  }

  expect tab.has_text(css(".toast"), "too many ways to play it")
  full = open_music(with_chorus(music: grand_wedding().first_piece.music))
  expect full.is_disabled(hers("Add a passage"))
    and full.is_enabled(in_row("The piece", "Add a passage"))
}
