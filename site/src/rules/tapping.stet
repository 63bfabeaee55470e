// Marking the music by ear. Someone taps as each phrase ends, and the taps become passages.
import ./music { Music, Passage, PhraseLength, Phrases, shortest_phrase }

// `finished` has the lengths in each passage that has ended, and `current` those since.
pub type Taps {
  pub readonly finished: List<List<Int>> = [],
  pub readonly current: List<Int> = [],
  last_tap: Int = 0,
}
  // No time is lost or counted twice.
  claim @finished.sum(phrases => phrases.sum()) + @current.sum() == @last_tap

pub fn Taps.new() -> Taps { Taps {} }

// `now` is in ticks from the first note. A tap that comes straight after another is a slip.
pub fn Taps.end_phrase(edit self, now: Int) {
  if now - @last_tap < shortest_phrase { return }
  @current.push(now - @last_tap)
  @last_tap = now
}

// Straight after a phrase has ended, this makes that the end of the passage too.
pub fn Taps.end_passage(edit self, now: Int) {
  @end_phrase(now)
  if not @current.is_empty() { @finished.push(replace(edit @current, [])) }
}

// It's none if nothing has been marked, or more than the music can hold.
pub fn Taps.music(self) -> Music? {
  var passages = List<Passage>()
  for lengths in @finished {
    phrases = try Phrases.of(lengths.filter_map(length => PhraseLength.of(length)))
    if phrases.size < lengths.size { return none }
    passages.push(Passage { name: "", phrases })
  }

  Music.of(passages)
}

test "taps become phrases and passages, and a double tap counts once" {
  var taps = Taps()
  taps.end_phrase(80)
  taps.end_phrase(82)
  taps.end_passage(155)
  taps.end_passage(156)
  taps.end_phrase(200)
  taps.end_passage(203)
  expect taps.music()?.map(passage => passage.phrases) == some([[80, 75], [45]])
}

test "no taps, or a phrase of over ten minutes, make no music" {
  var taps = Taps()
  taps.end_passage(2)
  expect taps.music() is none
  taps.end_phrase(80)
  taps.end_passage(7000)
  expect taps.music() is none
}
