import test_tabs { BrowserTab, becomes_true, css, open_tab }
import ../helpers { grand_wedding, open_with }

with test_tabs

fn shows_last_lane(tab: BrowserTab) -> Bool {
  (lane, timeline) =
    (tab.bounding_box(css(".names li:last-child")), tab.bounding_box(css(".timeline")))
  lane.y + lane.height <= timeline.y + timeline.height + 1.0
}

test "the keys alone reach the bride's lane, under those of a large party" {
  tab = open_with(grand_wedding())
  expect not shows_last_lane(tab)
  tab.focus("Sound")
  for key in ["tab", "end"] { tab.press(key) }
  expect becomes_true(5s, () => shows_last_lane(tab))
}

test "on a phone, each passage's name runs down its own bar, where there's room for it" {
  tab = open_tab("/")
  for width in [320, 390] {
    tab.resize(width, 800)
    (names, bars) = (tab.bounding_boxes(css(".passage .name")), tab.bounding_boxes(css(".passage")))
    expect tab.texts(css(".passage .name")).size == 7
    for at, name in names {
      expect bars[at].x <= name.x and name.x + name.width <= bars[at].x + bars[at].width

      // "Famous variation" is the longest, and takes 86 pixels.
      expect name.height >= 90.0 and name.width >= 12.0
    }
  }
}

test "a bar that's too narrow for a whole letter has no name" {
  tab = open_with(grand_wedding())
  for width in [390, 1280] {
    tab.resize(width, 800)
    expect tab.bounding_boxes(css(".passage .name")).count(name => name.width == 0.0) == 96
  }
}

test "the timeline is labeled at round times, with no tenths" {
  expect open_tab("/").texts(css(".ruler > div"))
    == ["0:00", "0:15", "0:30", "0:45", "1:00", "1:15", "1:30"]
}
