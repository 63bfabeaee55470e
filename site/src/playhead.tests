import test_tabs { BrowserTab, css, open_tab, role, wait }
import ./helpers { figures, one_phrase, open_with, with_chorus, with_first_piece }
import ./rules/examples
import ./rules/music { Passage }

with test_tabs

const scrubber = "Scrub through the procession"

test "scrubbing shows people entering, pausing and turning aside" {
  // Priya starts at 8 s, takes 28.5 s, pauses for 2 s, and has 3 m to go to her left.
  tab = open_tab("/")
  tab.type(scrubber, "79")
  expect tab.texts(css(".names small")) == List.filled(7, "waiting")
  tab.type(scrubber, "370")
  expect tab.texts(css(".names small"))[..5]
    == ["pausing at the front", "walking", "walking", "walking", "waiting"]
  expect tab.texts(css(".sounding")) == ["First theme (2nd time), phrase 2"]
  tab.type(scrubber, "405")
  expect tab.texts(css(".names small"))[0] == "turning aside"
  expect tab.attribute(css("g:nth-child(1 of .person) .body"), "cy") == "-1300"
}

test "the gaps on the floor are measured to the end of each train" {
  // At 34 s, the first four have walked 16.9, 12.6, 6.5 and 1.2 m, and the third has 0.4 m of
  // train.
  tab = open_tab("/")
  tab.type(scrubber, "340")
  expect tab.texts(css(".room text")) == ["4.3 m", "6.1 m", "4.9 m"]
  expect tab.attribute(css(".room:nth-last-child(1 of .room) polyline"), "points")
    == "0,2300 0,0 2600,0"
}

test "the bride is still walking a moment before the last note, and arrives on it" {
  tab = open_tab("/")
  tab.type(scrubber, "1019")
  expect tab.texts(css(".names small"))[6] == "walking"
  tab.type(scrubber, "1020")
  expect tab.texts(css(".names small"))[6] == "at the front"
  expect tab.texts(css(".sounding")) == ["The music has ended"]
  expect tab.attribute(css(".finale .seam"), "points") == "11800,0 15000,0"
}

test "the lanes show each start, and the passages as they're played" {
  tab = open_tab("/")
  expect tab.texts(css(".lane .walking"))
    == ["0:08.0", "0:16.0", "0:24.0", "0:32.0", "0:48.0", "0:56.0", "1:05.0"]
  expect tab.texts(css(".lane .passage")) == [
    "Intro", "First theme", "↻ First theme", "↻ First theme", "Bridge",
    "Famous variation", "Cadence",
  ]

  // The bride walks from 65 s to 102 s, which is the end of the timeline.
  expect tab.attribute(css(".lane:nth-last-child(1 of .lane) .walking"), "style")
    == "left: 63.725%; width: 36.275%;"
  expect tab.attribute(css(".lane .leftover"), "style") == "left: 4.902%; width: 2.941%;"

  // Priya pauses from 36.5 s to 38.5 s, and is in her place at 43.2 s.
  expect tab.attribute(css(".lane:nth-child(3) .pausing"), "style")
    == "left: 35.784%; width: 1.961%;"
  expect tab.attribute(css(".lane:nth-child(3) .turning"), "style")
    == "left: 37.745%; width: 4.608%;"
}

test "the timeline begins before music that's too short" {
  // The bride takes 30 s, and there should be 5 s of music before she starts.
  tab = open_with(with_first_piece(examples.blank(), music: [
    Passage { name: "Air", phrases: [255] },
  ]))
  expect figures(tab) == ["−0:04.5", "−0:04.5", "0:25.5", "9.5 s"]
  expect tab.attribute(css(".lane .passage"), "style") == "left: 15%; width: 85%;"
  expect tab.attribute(css(".ending"), "style") == "left: 100%;"
  tab.type(scrubber, "-15")
  expect tab.attribute(css(".playhead"), "style") == "left: 10%;"
  expect tab.texts(css(".sounding")) == ["Before the music"]
  expect tab.attribute(css(".finale .body"), "cx") == "1500"
}

test "playing starts at the beginning, keeps time, and stops at the end" {
  set_time_limit(120s)
  tab = open_tab("/")
  tab.set_frame_rate(10)
  tab.click("Play")
  wait(5150ms)
  tab.click("Pause")
  wait(5s)
  expect tab.texts(role(:timer)) == ["0:05.1"]
  tab.click("Speed: 1×")
  tab.click("Speed: 2×")
  tab.click("Play")
  wait(24s)
  expect tab.is_visible("Pause")
  wait(1s)
  expect tab.texts(role(:timer)) == ["1:42.0"]
  tab.click("Play")
  expect tab.texts(role(:timer)) == ["0:00.0"]
}

test "scrubbing takes over from playing" {
  tab = open_tab("/")
  tab.click("Play")
  tab.type(scrubber, "300")
  wait(1s)
  expect tab.texts(role(:timer)) == ["0:30.0"] and tab.is_visible("Play")
  tab.click("Back to the start")
  expect tab.texts(role(:timer)) == ["0:00.0"]
}

test "the space bar plays from where the timeline was scrubbed to" {
  tab = open_tab("/")
  tab.type(scrubber, "300")
  tab.press_in(scrubber, "space")
  wait(1050ms)
  expect tab.texts(role(:timer)) == ["0:31.0"]
}

// Where each of these begins and ends on a timeline that's 154 s long, in ticks.
fn stretches(tab: BrowserTab, bars: Str) -> List<(Int, Int)> {
  lanes = tab.bounding_box(css(".lanes"))
  tab.bounding_boxes(css(bars)).map(bar => {
    ends = [bar.x, bar.x + bar.width].map(
      x => (1540.0 * (x - lanes.x) / lanes.width).round().to_int_clamped()
    )
    (ends[0], ends[1])
  })
}

test "the timeline shows both pieces, the break and all that's left over" {
  tab = open_with(with_chorus())
  expect tab.texts(css(".lane .piece")) == ["Canon in D", "Bridal Chorus"]
  expect tab.texts(css(".lane .passage"))[6..]
    == ["Cadence", "Fanfare", "Verse", "Middle", "Ending"]
  expect stretches(tab, ".lane :is(.piece, .break)") == [(0, 1020), (1020, 1070), (1070, 1540)]
  expect stretches(tab, ".lane .passage")[7..]
    == [(1070, 1130), (1130, 1330), (1330, 1450), (1450, 1540)]
  expect stretches(tab, ".lane .leftover") == [(50, 80), (953, 1020), (1120, 1170)]
  expect stretches(tab, ".lane .walking")[6] == (1170, 1540)
}

test "scrubbing goes through the first piece, the break and hers" {
  tab = open_with(with_chorus())
  seen = [1019, 1045, 1169, 1170, 1540].map(now => {
    tab.type(scrubber, "{now}")
    expect tab.texts(css(".names small"))[..6] == List.filled(6, "in place")
    tab.texts(css(".clock, .sounding, .names li:last-child small")).join(" | ")
  })

  expect seen == [
    "1:41.9 | Cadence, phrase 2 | waiting",
    "1:44.5 | The break | waiting",
    "1:56.9 | Verse, phrase 1 | waiting",
    "1:57.0 | Verse, phrase 1 | walking",
    "2:34.0 | The music has ended | at the front",
  ]
}

test "playing goes on through the break, to the end of her piece" {
  set_time_limit(120s)
  tab = open_with(with_chorus(music: one_phrase(300)))
  tab.set_frame_rate(10)
  tab.type(scrubber, "1010")
  tab.click("Play")
  wait(3s)
  expect tab.texts(css(".sounding")) == ["The break"]
  wait(41s)
  expect tab.texts(role(:timer)) == ["2:24.0"] and tab.is_visible("Play")
}
