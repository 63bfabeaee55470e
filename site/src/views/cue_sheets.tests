import test_tabs { BrowserTab, css, open_tab }
import ../helpers {
  bride_alone, enter, example_skipping, figures, grand_wedding, one_phrase, open_with, own_music,
  with_chorus, with_first_piece, with_our_song,
}
import ../rules/examples
import ../rules/wedding { Wedding }

with test_tabs

fn rows(tab: BrowserTab, table: Str) -> List<Text> {
  tab.texts(css("{table} td")).chunks(tab.count(css("{table} th"))).map(row => row.join(" | "))
}

fn door_column(tab: BrowserTab, heading: Str) -> List<Text> {
  at = tab.texts(css(".door-cues th")).find(heading) else panic("no column is headed {heading}")
  tab.texts(css(".door-cues td:nth-child({at + 1})"))
}

test "the door's sheet has a cue for each person, in order" {
  tab = open_tab("/")
  tab.click("Cue sheets")
  expect rows(tab, ".door-cues") == [
    "1. Priya Bridesmaid | 0:08.0 | First theme (1st time), phrase 1 | As it begins |  | The aisle is empty",
    "2. Jonah Bridesman | 0:16.0 | First theme (1st time), phrase 2 | As it begins | 8 s after Priya | Priya is 5.2 m along",
    "3. Clara Bridesmaid | 0:24.0 | First theme (2nd time), phrase 1 | As it begins | 3.9 s after Jonah | Jonah is 5.6 m along",
    "4. Maya Maid of honor | 0:32.0 | First theme (2nd time), phrase 2 | As it begins | 4.5 s after Clara | Clara is 5.2 m along",
    "5. Theo Ring bearer | 0:48.0 | First theme (3rd time), phrase 2 | As it begins | 14.8 s after Maya | Maya is 9.6 m along",
    "6. Wren Flower girl | 0:56.0 | Bridge | As it begins | 3.4 s after Theo | Theo is 6.0 m along",
    "7. Eleanor Bride | 1:05.0 | Famous variation, phrase 1 | 1 s after it begins | 4.7 s after Wren | Wren is 5.0 m along",
  ]
}

test "the musician's sheet has each time through each passage" {
  tab = open_tab("/")
  tab.click("Cue sheets")
  expect rows(tab, ".music-cues") == [
    "Intro | 0:00.0 | 8 s |  | Go on",
    "First theme (1st time) | 0:08.0 | 16 s | Priya at 0:08.0, Jonah at 0:16.0 | Repeat",
    "First theme (2nd time) | 0:24.0 | 16 s | Clara at 0:24.0, Maya at 0:32.0 | Repeat",
    "First theme (3rd time) | 0:40.0 | 16 s | Theo at 0:48.0 | Go on",
    "Bridge | 0:56.0 | 8 s | Wren at 0:56.0 | Go on",
    "Famous variation | 1:04.0 | 24 s | Eleanor at 1:05.0 | Go on",
    "Cadence | 1:28.0 | 14 s |  | End at 1:42.0, as Eleanor reaches the front",
  ]
}

test "each sheet begins with its instructions" {
  tab = open_tab("/")
  tab.click("Cue sheets")
  expect tab.texts(css(".sheet > p")) == [
    "Send people in this order, and never swap them. Go by the music, but never sooner than the wait that’s given, counted from when the person just ahead really went in. If someone walks slowly, also wait for what’s under “You should see”.",
    "Begin when the door is ready, and Priya enters after 8 s. Play First theme 3 times. Keep to the tempo, so that it lasts 1:42.0.",
  ]
}

test "both sheets have the title and the leftover seconds" {
  tab = open_tab("/")
  tab.click("Cue sheets")
  enter(tab, "Whose wedding", "Ana & Luz")
  expect tab.texts(css(".sheet header p")) == List.filled(2, "Ana & Luz · Canon in D")
  expect tab.texts(css(".sheet footer")).count(it => it.contains(" 3 s of music is left over")) == 2
}

test "printing from the plan gives the cue sheets, up to date, and nothing else" {
  tab = open_tab("/")
  enter(tab, "Gap between people", "15")
  expect tab.is_visible("Back to the start") and not tab.is_visible("At the door")
  tab.set_printing(true)
  expect tab.is_visible("At the door") and not tab.is_visible("Back to the start")
  expect tab.texts(css(".sheet .alert")).count(it => it.contains("before the music begins")) == 2
}

test "the largest party and the longest music are printed in full" {
  tab = open_with(grand_wedding())
  expect tab.is_disabled("Add a person")
  tab.set_printing(true)
  expect tab.count(css(".door-cues .who")) == 30
  expect tab.count(css(".music-cues tbody tr")) == 96
}

test "the sheets fit the width of a page" {
  tab = open_with(each(examples.example(), with_chorus()))
  tab.resize(680, 1000)
  tab.set_printing(true)
  expect not tab.overflows_horizontally(css("html"))
}

test "each of the example's sheets fits on one page" {
  // Letter paper, which is shorter than A4, has 864 pixels between margins of an inch.
  tab = open_with(each(examples.example(), with_chorus(), with_our_song(skipped: 4)))
  tab.resize(680, 1000)
  tab.set_printing(true)
  expect tab.bounding_boxes(css(".sheet")).count(sheet => sheet.height <= 864.0) == 2
}

test "every cue is on its sheet, on a phone or a tablet" {
  tab = open_with(each(examples.example(), with_chorus()))
  tab.click("Cue sheets")
  for width in [320, 360, 720, 770, 820] {
    tab.resize(width, 800)
    sheet = tab.bounding_boxes(css(".sheet"))[0]
    expect tab.bounding_boxes(css(".door-cues td")).size >= 41
    expect tab.bounding_boxes(css(".sheet td"))
      .all(cell => cell.x + cell.width <= sheet.x + sheet.width)
  }
}

test "the door is told to hold someone who waits for a clear aisle" {
  tab = open_tab("/")
  for control in ["Edit Eleanor", "Waits until the aisle is clear", "Cue sheets"] {
    tab.click(control)
  }

  expect tab.texts(css(".door-cues td")).last()
    == "No one and no train in the aisle. Wait for that."
  expect door_column(tab, "Never sooner than") == [
    "", "8 s after Priya", "3.9 s after Jonah", "4.5 s after Clara", "14.8 s after Maya",
    "3.4 s after Theo", "36.7 s after Wren",
  ]
}

test "the door is told to hold a quick walker until they can't catch up" {
  // Maya's train is 2.5 m from the door after 5.7 s, but Theo is quicker, and she pauses for 3 s.
  tab = open_tab("/")
  tab.click("Cue sheets")
  expect not tab.has_text(css(".sheet[aria-label='At the door']"), "2.5 m")
  expect tab.texts(css(".door-cues tbody tr:nth-child(5) td")).has("14.8 s after Maya")
}

test "a plan in feet has its sheets in feet" {
  tab = open_with(Wedding { ..examples.example(), units: :imperial })
  tab.click("Cue sheets")
  expect door_column(tab, "You should see") == [
    "The aisle is empty",
    "Priya is 17.1 ft along",
    "Jonah is 18.4 ft along",
    "Clara is 17.1 ft along",
    "Maya is 31.5 ft along",
    "Theo is 19.7 ft along",
    "Wren is 16.2 ft along",
  ]
}

test "no line at the door breaks between a phrase and its number" {
  set_time_limit(120s)
  tab = open_tab("/")
  tab.click("Cue sheets")
  expect tab.texts(css(".door-cues .unbroken")) == [1, 2, 1, 2, 2, 1].map(it => "phrase {it}")
  for (width, is_printing) in [
    (320, false), (390, false), (770, false), (820, false), (1280, false), (624, true), (680, true),
    (740, true),
  ] {
    tab.resize(width, 1000)
    tab.set_printing(is_printing)

    // Two lines are over 30 pixels high.
    expect tab.bounding_boxes(css(".door-cues .unbroken")).count(it => it.height <= 21.0) == 6
  }
}

fn open_sheets(wedding: Wedding) -> BrowserTab {
  tab = open_with(wedding)
  tab.click("Cue sheets")
  tab
}

test "her row at the door names her piece, and the other rows are as without it" {
  (tab, without) = (open_sheets(with_chorus()), open_tab("/", browser: "phone"))
  without.click("Cue sheets")
  expect rows(tab, ".door-cues")
    == rows(without, ".door-cues")[..6] + [
      "7. Eleanor Bride | 1:57.0 | Bridal Chorus: Verse, phrase 1 | 4 s after it begins | 39.3 s after Wren | Everyone is in place. Wait for that.",
    ]
  expect tab.texts(css(".sheet[aria-label='At the door'] .break")) == [
    "Canon in D ends at 1:42.0, and there’s a break of 5 s before Bridal Chorus. If people are late, the break begins only once everyone is in place. Never send Eleanor until it’s over.",
  ]
}

test "the musician gets each piece by name, and the break between them" {
  tab = open_sheets(with_chorus())
  expect tab.texts(css(".sheet[aria-label='For the musician'] > :is(h3, p)")) == [
    "Canon in D",
    "Begin when the door is ready, and Priya enters after 8 s. Play First theme 3 times. Keep to the tempo, so that it lasts 1:42.0.",
    "Canon in D ends at 1:42.0, and there’s a break of 5 s before Bridal Chorus. If people are late, begin the break only once everyone is in place.",
    "Bridal Chorus",
    "Come in at 1:47.0 on this sheet’s clock, as the break ends, and Eleanor enters after 10 s. Play the music as written. Keep to the tempo, so that it lasts 0:47.0.",
  ]
  expect tab.texts(css(".music-cues td")).chunks(5).map(row => row.join(" | "))[5..] == [
    "Famous variation | 1:04.0 | 24 s |  | Go on",
    "Cadence | 1:28.0 | 14 s |  | End at 1:42.0, for the break",
    "Fanfare | 1:47.0 | 6 s |  | Go on",
    "Verse | 1:53.0 | 20 s | Eleanor at 1:57.0 | Go on",
    "Middle | 2:13.0 | 12 s |  | Go on",
    "Ending | 2:25.0 | 9 s |  | End at 2:34.0, as Eleanor reaches the front",
  ]
}

test "both sheets have each piece's leftover, or a warning that it's too short" {
  tab = open_sheets(with_chorus())
  expect tab.texts(css(".sheet header p"))
    == List.filled(2, "Eleanor & Sam · Canon in D · Bridal Chorus")
  expect tab.texts(css(".sheet footer")) == List.filled(
    2,
    "Times are from the first piece’s first note. Canon in D has 3 s left over before the first entry, and 6.7 s after everyone is in place. Bridal Chorus has 5 s left over before Eleanor enters.",
  )
  short = open_sheets(with_chorus(music: one_phrase(400)))
  expect short.texts(css(".sheet .alert"))
      .count(it => it.starts_with("Bridal Chorus is 2 s too short."))
    == 2
}

test "a first piece that's all left out has no cues" {
  var wedding = with_first_piece(bride_alone(with_chorus(music: one_phrase(300))), lead_in: 0)
  wedding.first_piece.music = [wedding.first_piece.music[2]]
  tab = open_sheets(wedding)
  expect tab.is_visible("None of it is played.") and tab.count(css(".music-cues")) == 1
  expect door_column(tab, "Send them") == ["When the musician is ready"]
}

test "the musician is told where in her song to begin, and has cues only from there" {
  tab = open_sheets(with_our_song(skipped: 4))
  expect tab.texts(css(".sheet[aria-label='For the musician'] > p")).last()
    == "Come in at 1:47.0 on this sheet’s clock, as the break ends, and Eleanor enters after 9 s. Begin 2:32.0 into the piece, at Last chorus. Play the rest as written. Keep to the tempo, so that it lasts 0:46.0."
  expect tab.texts(css(".music-cues td")).chunks(5).map(row => row.join(" | "))[7..] == [
    "Last chorus | 1:47.0 | 28 s | Eleanor at 1:56.0 | Go on",
    "Outro | 2:15.0 | 18 s |  | End at 2:33.0, as Eleanor reaches the front",
  ]
  expect rows(tab, ".door-cues")[6]
    == "7. Eleanor Bride | 1:56.0 | Our Song: Last chorus, phrase 1 | 9 s after it begins | 39.3 s after Wren | Everyone is in place. Wait for that."
}

test "she enters in silence if too little of her song is left" {
  tab = open_sheets(with_our_song(skipped: 5))
  expect (tab.texts(css(".sheet[aria-label='For the musician'] > p")).last() else "").starts_with(
    "Come in at 2:06.0 on this sheet’s clock, 19 s after Eleanor enters."
  )
  expect rows(tab, ".door-cues")[6]
    .starts_with("7. Eleanor Bride | 1:47.0 | The silence before Our Song |")
  expect tab.texts(css(".music-cues td")).chunks(5).map(row => row.join(" | "))[7..]
    == ["Outro | 2:06.0 | 18 s |  | End at 2:24.0, as Eleanor reaches the front"]
  expect tab.texts(css(".sheet .alert")).count(it => it.contains("begin earlier")) == 2
}

test "the sheets count from the first note that's played" {
  tab = open_sheets(example_skipping(passages: 1))
  expect rows(tab, ".music-cues")[0]
    == "First theme (1st time) | 0:00.0 | 16 s | Priya at 0:08.0 | Repeat"
  expect rows(tab, ".door-cues")[0]
    .starts_with("1. Priya Bridesmaid | 0:08.0 | First theme (1st time), phrase 2 | As it begins |")
}

test "what the musician does next is bold, unless it's just to go on" {
  tab = open_tab("/")
  for control in ["Music", "Edit First theme"] { tab.click(control) }
  tab.type("Play at most", "twice")
  tab.click("Cue sheets")
  end = "End at 1:42.0, as Eleanor reaches the front"
  expect tab.texts(css(".music-cues td:last-child"))
    == ["Go on", "Repeat", "Cut to Famous variation", "Repeat", "Go on", end]
  expect tab.texts(css(".music-cues td:last-child b"))
    == ["Repeat", "Cut to Famous variation", "Repeat", end]
}

test "pieces with no names are left out of the sheets' headings, and numbered for the musician" {
  tab = open_tab("/")
  for control in ["Music", own_music] { tab.click(control) }
  enter(tab, "The piece", "")
  tab.click("Cue sheets")
  expect tab.texts(css(".sheet header p")) == ["Eleanor & Sam", "Eleanor & Sam"]
  expect tab.texts(css(".sheet[aria-label='For the musician'] h3")) == ["Piece 1", "Piece 2"]
}

test "the worked example in README.md has the page's own words and figures" {
  tab = open_tab("/")
  tab.click("Edit Eleanor")
  expect tab.value("Pace") == "0.5"
  enter(tab, "Pace", "0.4")
  expect tab.is_visible("46.3 s to the front")
    and figures(tab) == ["0:08.0", "1:03.7", "1:50.0", "3 s"]
  expect tab.texts(css(".verdict p")) == [
    "Play First theme twice. Play Famous variation twice. 3 s of music is left over, and is heard before the first entry.",
  ]
  tab.click("Cue sheets")
  expect rows(tab, ".door-cues")[5..] == [
    "6. Wren Flower girl | 0:56.0 | Famous variation (1st time), phrase 2 | As it begins | 3.4 s after Theo | Theo is 6.0 m along",
    "7. Eleanor Bride | 1:03.7 | Famous variation (1st time), phrase 2 | 7.7 s after it begins | 4.6 s after Wren | Wren is 4.2 m along",
  ]
  expect tab.texts(css(".sheet > p"))[1]
    .starts_with("Begin when the door is ready, and Priya enters after 8 s.")
  expect rows(tab, ".music-cues").last()
    == "Cadence | 1:36.0 | 14 s |  | End at 1:50.0, as Eleanor reaches the front"
  expect tab.is_enabled("Print both sheets")
}
