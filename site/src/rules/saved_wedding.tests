import ./cues
import ./shapes
import ./summary

fn opened(file: [u8]) -> Wedding { read(file.utf8_lossy()) else panic("the file is refused") }

// A file as the page saved it before there was a second piece, or a "Begin at".
const saved_file = concat([
  `{"title":"Ana & Luz","piece":"Air","aisle":{"points":[{"x":0,"y":3000},{"x":0,"y":0},`,
  `{"x":9000,"y":0}]},"party":{"walkers":[{"id":1,"name":"Bo","role":"Page","pace":60,"train":0,`,
  `"pause":20,"side":"right","waits_for_clear_aisle":false},{"id":0,"name":"Ana","role":"Bride",`,
  `"pace":50,"train":3200,"pause":0,"side":"left","waits_for_clear_aisle":true}]},"music":[`,
  `{"name":"Theme","phrases":[80,95],"fewest":1,"most":4}],"gap":2500,"lead_in":50,`,
  `"entries":"counted","units":"imperial"}`,
])

test "a saved file opens with all that's in it" {
  // Bo takes 20 s and pauses for 2 s, and then Ana takes 24 s, which needs the theme three times.
  wedding = opened(saved_file)
  expect (wedding.plan().starts, wedding.plan().ending) == ([65, 285], 525)
  expect write(wedding).bytes == concat([saved_file[..saved_file.size - 1], `,"skipped":0}`])
}

const saved_with_own_music = concat([
  saved_file[..saved_file.size - 1],
  `,"own_music":{"piece":{"name":"March","music":[{"name":"Verse","phrases":[100],"fewest":1,`,
  `"most":3}],"lead_in":20},"break_length":70}}`,
])

test "a saved file opens with the last walker's own music" {
  // Bo is in place after 24.4 s, and the theme twice is 35 s. Ana's 24 s need three verses.
  wedding = opened(saved_with_own_music)
  expect (wedding.plan().starts, wedding.plan().ending) == ([106, 480], 720)
  expect write(wedding).bytes == saved_with_own_music.replace(
    `},"break_length":70}}`,
    `,"skipped":0},"break_length":70},"skipped":0}`,
  )
}

// A file as the page saves it, with every part of the format.
const saved_partway = saved_with_own_music
  .replace(`"music":[`, `"music":[{"name":"Intro","phrases":[70],"fewest":1,"most":1},`)
  .replace(`},"break_length":70}}`, `,"skipped":1},"break_length":70},"skipped":1}`)

test "a saved file opens with each piece's “Begin at”, unless that leaves nothing to play" {
  wedding = opened(saved_partway)
  expect wedding.pieces().map(piece => piece.begin_at()) == [70, 70]
  expect (wedding.plan().starts, wedding.plan().ending) == ([106, 480], 720)
  expect write(wedding).bytes == saved_partway
  for before in [`20,"skipped":`, `70},"skipped":`] {
    past_the_end = saved_partway.replace("{before}1", "{before}2")
    expect read(past_the_end.utf8_lossy()) is none
  }
}

test "a damaged file is refused, or else has a plan, its sheets and a floor" {
  file = each(saved_file, saved_with_own_music, saved_partway)
  for at in 0..file.size {
    for instead in ["", "0", "9", "99999", "-"] {
      damaged = concat([file[..at], instead, file[at + 1..]])
      wedding = read(damaged.utf8_lossy()) else continue
      plan = wedding.plan()
      expect cues.for_the_door(wedding, plan).size == 2
      expect every which in plan.playlist() {
        cues.for_the_musician(wedding, plan, which).size >= 1
      }

      expect summary.cautions(wedding, plan).is_empty()
        == plan.playlist().all(which => plan.played(which).leftover() >= 0)
      expect shapes.frame_for(wedding, 0.0).em() > 0.0
    }
  }
}

test "what a file leaves out takes its default" {
  sparse = saved_file.replace(`,"gap":2500,"lead_in":50,"entries":"counted","units":"imperial"`, "")
  wedding = opened(sparse)
  expect (wedding.gap, wedding.first_piece.lead_in, wedding.first_piece.skipped) == (2500, 50, 0)
  expect wedding.entries == :on_phrases and wedding.units == :metric and wedding.own_music is none
}
