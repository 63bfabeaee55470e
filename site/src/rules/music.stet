// The music is a list of passages, each made of phrases. The only way to change its length is to
// play a passage more or fewer times. Lengths are in ticks.
import json { Json }

part proofs/music

pub const most_passages = 16
pub const most_phrases = 32
pub const most_plays = 6
pub const shortest_phrase = 5
pub const longest_phrase = 6000

// The planner tries every arrangement at each change, so this keeps the page quick.
pub const most_arrangements = 5000

pub type PhraseLength = Int where shortest_phrase <= it <= longest_phrase
pub type Phrases = List<PhraseLength> where 1 <= it.size <= most_phrases
pub type Plays = Int where 0 <= it <= most_plays

// A passage can be cut if `fewest` is 0, and repeated if `most` is over 1.
pub data Passage is Json { name: Text, phrases: Phrases, fewest: Plays = 1, most: Plays = 1 }
  where fewest <= most and most >= 1

pub type Music = List<Passage>
  where 1 <= it.size <= most_passages and not has_too_many_arrangements(it)

pub fn has_too_many_arrangements(passages: [Passage]) -> Bool {
  var count = 1
  for passage in passages {
    count *= passage.most - passage.fewest + 1
    if count > most_arrangements { return true }
  }

  false
}

pub fn Passage.length(self) -> Int {
  claim result == @phrases.sum() and 0 <= result <= most_phrases * longest_phrase

  @phrases.sum()
}

// Where a passage begins in the piece as written, with every passage once, as on its recording.
pub fn written_start(passages: [Passage], at: Int) -> Int {
  require 0 <= at <= passages.size
  claim result == passages[..at].sum(passage => passage.phrases.sum())

  passages[..at].sum(passage => passage.length())
}

// An arrangement says how many times each passage is played.
pub type Arrangement = List<Plays>

// The first `skipped` passages are never played, however they're marked.
pub spec fn is_allowed(passages: [Passage], skipped: Int, plays: [Plays]) -> Bool {
  plays.size == passages.size and every at in 0..plays.size {
    if at < skipped {
      plays[at] == 0
    } else {
      passages[at].fewest <= plays[at] <= passages[at].most
    }
  }
}

pub fn arrangements(passages: [Passage], skipped: Int) -> List<Arrangement> {
  claim every plays in result { is_allowed(passages, skipped, plays) }
  claim every plays: Arrangement {
    if is_allowed(passages, skipped, plays) { result.has(plays) }
  }

  last = passages.last() else return [[]]
  earlier = passages[..passages.size - 1]
  openings = arrangements(earlier, skipped)
  (fewest, most): (Plays, Plays) = if earlier.size < skipped {
    (0, 0)
  } else {
    (last.fewest, last.most)
  }

  found = extended(openings, fewest, most)
  prove every plays: Arrangement {
    if is_allowed(passages, skipped, plays) { found.has(plays) }
  } by {
    if is_allowed(passages, skipped, plays) {
      opening: Arrangement = plays[..earlier.size]
      prove is_allowed(earlier, skipped, opening) and openings.has(opening)

      // Any allowed arrangement is an allowed opening, and one more count.
      prove plays == opening + [plays[earlier.size]]
      prove fewest <= plays[earlier.size] <= most
    }
  }

  found
}

// Each opening, followed by each number of plays that the next passage allows.
fn extended(openings: [Arrangement], fewest: Plays, most: Plays) -> List<Arrangement> {
  claim every plays in result {
    plays.size >= 1
      and openings.has(plays[..plays.size - 1])
      and fewest <= plays[plays.size - 1] <= most
  }

  claim every opening in openings {
    every count in fewest..=most { result.has(opening + [count]) }
  }

  var found = List<Arrangement>()
  for at, opening in openings {
    invariant every done in openings[..at] {
      every count in fewest..=most { found.has(done + [count]) }
    }

    for plays in fewest..=most {
      invariant every done in openings[..at] {
        every count in fewest..=most { found.has(done + [count]) }
      }

      invariant every count in fewest..plays { found.has(opening + [count]) }

      found.push(opening + [plays])
    }
  }

  found
}

pub fn longest_arrangement(passages: [Passage], skipped: Int) -> Arrangement {
  claim is_allowed(passages, skipped, result)
    and every at, passage in passages { at < skipped or result[at] == passage.most }
  claim every plays: Arrangement {
    if is_allowed(passages, skipped, plays) {
      whole_passages(passages, plays) <= whole_passages(passages, result)
    }
  }

  List.filled_by(passages.size, at => if at < skipped { 0 } else { passages[at].most })
}

pub spec fn whole_passages(passages: [Passage], plays: [Plays]) -> Int {
  range_list(0, passages.size).sum(at => plays[at] * passages[at].phrases.sum())
}

pub fn running_time(passages: [Passage], plays: [Plays]) -> Int {
  require plays.size == passages.size
  claim result == whole_passages(passages, plays) and result >= 0
  claim result <= passages.size * most_plays * most_phrases * longest_phrase

  var total = 0
  for at, passage in passages { total += plays[at] * passage.length() }
  total
}

// How many repeats and cuts there are, compared with playing every passage once.
pub fn change_count(plays: [Plays]) -> Int { plays.sum(count => (Int(count) - 1).abs()) }

// One phrase as it's heard. `passage` is an index, and `round` and `number` count from 1.
pub data Phrase { passage: Int, round: Int, number: Int, start: Int, length: Int }

// The music written out in full: each passage in its turn, as often as it's played, and every
// phrase of it each time. A line has a phrase's passage, round, number and length.
pub spec fn score(passages: [Passage], plays: [Plays]) -> [(Int, Int, Int, Int)] {
  range_list(0, passages.size).flat_map(at => rounds_of(passages[at].phrases, at, plays[at]))
}

pub spec fn rounds_of(lengths: [PhraseLength], passage: Int, count: Int) -> [(Int, Int, Int, Int)] {
  range_list(0, count).flat_map(done => round_of(lengths, passage, done + 1))
}

pub spec fn round_of(lengths: [PhraseLength], passage: Int, round: Int) -> [(Int, Int, Int, Int)] {
  range_list(0, lengths.size).map(at => (passage, round, at + 1, Int(lengths[at])))
}

pub spec fn written(heard: [Phrase]) -> [(Int, Int, Int, Int)] {
  heard.map(it => (it.passage, it.round, it.number, it.length))
}

// Each phrase begins as the one before it ends, from the first note up to `ending`.
pub spec fn is_unbroken(heard: [Phrase], ending: Int) -> Bool {
  heard.sum(it => it.length) == ending and every at, phrase in heard {
    phrase.length > 0 and phrase.start == heard[..at].sum(it => it.length)
  }
}

pub fn perform(passages: [Passage], plays: [Plays]) -> List<Phrase> {
  require plays.size == passages.size
  claim written(result) == score(passages, plays)
  claim is_unbroken(result, whole_passages(passages, plays))

  var heard = List<Phrase>(), start = 0
  for at, passage in passages {
    invariant written(heard)
      == range_list(0, at).flat_map(it => rounds_of(passages[it].phrases, it, plays[it]))
    invariant start == range_list(0, at).sum(it => plays[it] * passages[it].phrases.sum())

    spec (before, begun) = (written(heard), start)
    for done in 0..plays[at] {
      invariant written(heard) == before + rounds_of(passage.phrases, at, done)
      invariant start == begun + done * passage.phrases.sum()

      spec (earlier, from) = (written(heard), start)
      for index, length in passage.phrases {
        invariant written(heard) == earlier + round_of(passage.phrases, at, done + 1)[..index]
        invariant start == from + passage.phrases[..index].sum()
        invariant is_unbroken(heard, start)

        heard.push(Phrase { passage: at, round: done + 1, number: index + 1, start, length })
        start += length
      }
    }
  }

  heard
}

// Whether a phrase begins at this time, going by the marks alone.
pub spec fn begins_phrase(passages: [Passage], plays: [Plays], time: Int) -> Bool {
  lines = score(passages, plays)
  any count in 0..lines.size { time == lines[..count].sum(line => line.3) }
}

pub fn phrase_starts(passages: [Passage], plays: [Plays]) -> List<Int> {
  require plays.size == passages.size
  claim every time in result { begins_phrase(passages, plays, time) }
  claim every time: Int {
    if begins_phrase(passages, plays, time) { result.has(time) }
  }

  claim every later in 0..result.size {
    every earlier in 0..later { result[earlier] <= result[later] }
  }

  claim if result.is_empty() { whole_passages(passages, plays) == 0 } else { result[0] == 0 }

  heard = perform(passages, plays)
  proof starts_add_up(heard, whole_passages(passages, plays))
  heard.map(phrase => phrase.start)
}

// The line of the score that begins each time through each passage.
pub spec fn first_phrases(passages: [Passage], plays: [Plays]) -> [(Int, Int, Int, Int)] {
  range_list(0, passages.size).flat_map(
    at => range_list(0, plays[at]).map(done => (at, done + 1, 1, Int(passages[at].phrases[0])))
  )
}

// The phrase that's sounding, which is none before the music begins and once it has ended.
pub fn phrase_at(heard: [Phrase], now: Int) -> Phrase? {
  claim if result is some(phrase) {
    heard.has(phrase) and phrase.start <= now < phrase.start + phrase.length
  } else {
    every phrase in heard { now < phrase.start or now >= phrase.start + phrase.length }
  }

  heard.first_where(phrase => phrase.start <= now < phrase.start + phrase.length)
}
