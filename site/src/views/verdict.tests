import test_tabs { css }
import ../helpers { bride_alone, figures, one_phrase, open_with, with_chorus, with_first_piece }

with test_tabs

test "each piece has its repeats, its times and its leftover" {
  tab = open_with(with_chorus())
  expect tab.texts(css(".verdict p")) == [
    "Canon in D has 3 s left over before the first entry, and 6.7 s after everyone is in place. Play First theme 3 times.",
    "Bridal Chorus has 5 s left over before Eleanor enters. Play the music as written.",
  ]
  expect tab.texts(css(".verdict dt")) == [
    "First entry", "All in place", "Ends", "Left over", "Begins", "Last entry", "Ends", "Left over",
  ]
  expect figures(tab)
    == ["0:08.0", "1:35.3", "1:42.0", "3 s + 6.7 s", "1:47.0", "1:57.0", "2:34.0", "5 s"]
}

test "each piece that's too short has its own warning" {
  tab = open_with(with_first_piece(with_chorus(music: one_phrase(300)), music: one_phrase(600)))
  expect figures(tab)
    == ["−0:13.9", "1:00.0", "1:00.0", "18.9 s", "1:12.0", "1:05.0", "1:42.0", "12 s"]
  expect tab.texts(css(".verdict .short dt")) == ["Too short by", "Too short by"]
  expect tab.texts(css(".stage .alert")).map(it => it.cut_text(" Even").0)
    == ["Canon in D is 18.9 s too short.", "Bridal Chorus is 12 s too short."]
}

test "with nobody ahead of her, the first piece has no entry" {
  tab = open_with(bride_alone(with_chorus()))
  expect figures(tab) == ["1:02.0", "57 s", "1:07.0", "1:17.0", "1:54.0", "5 s"]
}

test "no line of the summary breaks between a figure and its unit" {
  set_time_limit(120s)
  tab = open_with(with_chorus(music: one_phrase(300)))
  expect tab.texts(css(".verdict .figure")) == ["3 s", "6.7 s", "3 times.", "12 s"]
  expect tab.texts(css(".stage .alert .figure")) == ["12 s", "7 s"]
  for width in 320..=430 by 10 {
    tab.resize(width, 800)

    // Two lines are over 30 pixels high.
    expect tab.bounding_boxes(css(".stage .figure, .verdict dd")).all(it => it.height <= 30.0)
  }
}
