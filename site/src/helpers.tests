import test_tabs { BrowserTab, css, in_row, open_tab }
import ./rules/examples
import ./rules/music { Music, Passage, PhraseLength }
import ./rules/party { Party, Side, Walker }
import ./rules/piece { Piece }
import ./rules/planner { LeadIn }
import ./rules/saved_wedding
import ./rules/walk { Pace, Pause, Train }
import ./rules/wedding { OwnMusic, Wedding, least_gap, most_gap }

// Opens the page with this wedding saved in the browser.
pub fn open_with(saved: Wedding) -> BrowserTab {
  tab = open_tab("/")
  tab.store(:local, "wedding", saved_wedding.write(saved))
  tab.reload()
  tab
}

// Opens the Music tab, on a first visit unless a wedding is saved.
pub fn open_music(saved: Wedding? = none) -> BrowserTab {
  tab = if saved is some(wedding) { open_with(wedding) } else { open_tab("/") }
  tab.click("Music")
  tab
}

pub fn open_aisle() -> BrowserTab {
  tab = open_tab("/")
  tab.click("Aisle")
  tab
}

pub fn chorus() -> Piece {
  Piece {
    name: "Bridal Chorus",
    music: [
      Passage { name: "Fanfare", phrases: [60] },
      Passage { name: "Verse", phrases: [100, 100], most: 3 },
      Passage { name: "Middle", phrases: [120], fewest: 0 },
      Passage { name: "Ending", phrases: [90] },
    ],
  }
}

// The example, with the Chorus for the bride, or with other passages under its name.
pub fn with_chorus(music: Music? = none) -> Wedding {
  piece = Piece { ..chorus(), music: music else chorus().music }
  Wedding { ..examples.example(), own_music: OwnMusic { piece } }
}

// The example, with a song for the bride that's far longer than her walk.
pub fn with_our_song(skipped: Size = 0) -> Wedding {
  music: Music = [
    Passage { name: "Opening", phrases: [120] },
    Passage { name: "Verse", phrases: [320, 320] },
    Passage { name: "Chorus", phrases: [280, 280] },
    Passage { name: "Middle", phrases: [200] },
    Passage { name: "Last chorus", phrases: [140, 140] },
    Passage { name: "Outro", phrases: [180] },
  ]
  piece = Piece { name: "Our Song", music, skipped }
  Wedding { ..examples.example(), own_music: OwnMusic { piece } }
}

// The same wedding, with these parts of its first piece changed.
pub fn with_first_piece(
  wedding: Wedding,
  name: Text? = none,
  music: Music? = none,
  lead_in: LeadIn? = none,
  skipped: Size? = none,
) -> Wedding {
  before = wedding.first_piece
  first_piece = Piece {
    name: name else before.name,
    music: music else before.music,
    lead_in: lead_in else before.lead_in,
    skipped: skipped else before.skipped,
  }

  Wedding { ..wedding, first_piece }
}

// The example, with "Begin at" set past its first few passages.
pub fn example_skipping(passages: Size = 0) -> Wedding {
  with_first_piece(examples.example(), skipped: passages)
}

// One of the weddings above, without its six attendants.
pub fn bride_alone(take wedding: Wedding) -> Wedding {
  for id in 0..6 { wedding.party.remove(id) }
  wedding
}

// These are for generated weddings.
pub type AnyGap = Int where least_gap <= it <= most_gap
pub data Guest { pace: Pace, train: Train, pause: Pause, side: Side, waits: Bool }

pub fn party_of(guests: [Guest]) -> Party {
  Party(List.filled_by(guests.size, id => {
    Guest { pace, train, pause, side, waits } = guests[id]
    Walker { id, name: "", pace, train, pause, side, waits_for_clear_aisle: waits }
  }))
}

pub fn one_phrase(length: PhraseLength) -> Music { [Passage { name: "Air", phrases: [length] }] }

// As many people as there can be, and as many times through a passage.
pub fn grand_wedding() -> Wedding {
  music = List.filled(16, Passage { name: "", phrases: [20, 20], fewest: 6, most: 6 })
  Wedding {
    ..with_first_piece(examples.example(), music: music),
    party: Party(List.filled_by(30, id => Walker {
      id,
      name: "",
      train: 100 * id,
      side: if id % 2 == 0 { :left } else { :right },
    })),
  }
}

// Types in a field and presses Enter, which is when the page takes what's there.
pub fn enter(tab: BrowserTab, field: Str, text: Str) {
  tab.type(field, text)
  tab.press_in(field, "enter")
}

// Moves a row of the open dialog down one place, with the keys.
pub fn move_down(tab: BrowserTab, row: Int = 0) {
  tab.focus(css("dialog li:nth-child({row + 1}) button"))
  for key in ["space", "down", "space"] { tab.press(key) }
}

pub const own_music = "The last walker has their own music"

// One of the controls that each piece has, in the last walker's.
pub fn hers(control: Str) -> Text { in_row("Their piece", control) }

// The first entry, the last entry, the end of the music, and what's left over or missing.
pub fn figures(tab: BrowserTab) -> List<Text> { tab.texts(css(".verdict dd")) }

pub fn starts(tab: BrowserTab) -> List<Text> { tab.texts(css(".lane .walking")) }

// How often each passage is played, or why it isn't.
pub fn plays(tab: BrowserTab) -> List<Text> { tab.texts(css(".items .badge")) }

pub fn order(tab: BrowserTab) -> List<Text> { tab.texts(css(".names b")) }

pub fn warns_of_sheet(tab: BrowserTab) -> Bool {
  tab.texts(css("dialog")).any(words => {
    words.contains("sheet’s place in the track may no longer be right")
      and words.contains("Leave skipped passages in the list")
  })
}

pub const example_figures: List<Text> = ["0:08.0", "1:05.0", "1:42.0", "3 s"]

pub const chorus_figures: List<Text> = [
  "0:08.0", "1:35.3", "1:42.0", "3 s + 6.7 s", "1:47.0", "1:57.0", "2:34.0", "5 s",
]

pub const example_order: List<Text> = ["Priya", "Jonah", "Clara", "Maya", "Theo", "Wren", "Eleanor"]

// A sound file with a second of silence, and then a buzz.
pub fn wav(buzz_seconds: Int) -> List<u8> { wav_of([10], 10 + 10 * buzz_seconds) }

// A sound file that's `length` ticks long. Each channel rests until its own tick, and then buzzes.
// A step from 128 is 1/128 of the loudest sound.
pub fn wav_of(buzzes_from: [Int], length: Int, rest: u8 = 128) -> List<u8> {
  (rate, channels) = (8000, buzzes_from.size)
  samples = List.filled_by(rate / 10 * length * channels, at => {
    frame = at / channels
    if frame < rate / 10 * buzzes_from[at % channels] { rest } else { u8(100 + frame % 56) }
  })

  var bytes = concat(["RIFF"])
  bytes.put_le32(u32(36 + samples.size))
  bytes.extend("WAVEfmt ")
  for word in [16, 0x1_0000 * channels + 1, rate, rate * channels, 0x8_0000 + channels] {
    bytes.put_le32(u32(word))
  }

  bytes.extend("data")
  bytes.put_le32(u32(samples.size))
  bytes + samples
}
