import test_tabs { BrowserTab, becomes_true, css }
import ../helpers { grand_wedding, open_with }

with test_tabs

fn shows_last_lane(tab: BrowserTab) -> Bool {
  (lane, timeline) =
    (tab.bounding_box(css(".names li:last-child")), tab.bounding_box(css(".timeline")))
  lane.y + lane.height <= timeline.y + timeline.height + 1.0
}

test "the keys alone reach the bride's lane, under those of a large party" {
  tab = open_with(grand_wedding())
  expect not shows_last_lane(tab)
  tab.focus("Sound")
  for key in ["tab", "end"] { tab.press(key) }
  expect becomes_true(5s, () => shows_last_lane(tab))
}
