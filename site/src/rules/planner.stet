// Picks one piece's repeats and start times. Times are in ticks from that piece's first note.
import ./music {
  Arrangement, Music, Passage, Phrase, Plays, is_allowed, most_passages, whole_passages,
}
import ./party { most_walkers }
import ./procession {
  Procession, are_all_needed, are_in_place, are_safe_waits, is_in_time, is_well_spaced, keeps_to,
}
import ./spacing { is_safe_delay, longer_is_safe }
import ./walk { Walk }

pub const longest_lead_in = 1200

// The music that's wanted before anyone enters.
pub type LeadIn = Int where 0 <= it <= longest_lead_in

// Whether those ahead of the last walker wait for a phrase to begin, or are counted in mid-phrase.
pub type Entries = on_phrases | counted

// One way that the procession could go, which needn't be one that the planner would think of. The
// repeats are allowed, nobody bunches up, and the last walker has their share of the piece.
pub spec fn is_workable(
  walks: [Walk],
  passages: [Passage],
  skipped: Size,
  plays: [Plays],
  entries: Entries,
  starts: [Int],
) -> Bool {
  is_allowed(passages, skipped, plays)
    and is_in_time(walks, starts, whole_passages(passages, plays))
    and (entries == :counted
      or every at in 0..walks.size - 1 { music.begins_phrase(passages, plays, starts[at]) })
}

// Only this file can make a PiecePlan, so every piece of a plan keeps these rules.
pub type PiecePlan {
  pub readonly walks: List<Walk>,
  pub readonly starts: List<Int>,
  pub readonly least_waits: List<Int>,
  pub readonly passages: List<Passage>,
  pub readonly skipped: Size,
  pub readonly plays: Arrangement,
  pub readonly phrases: List<Phrase>,
  pub readonly ending: Int,
  pub readonly lead_in: LeadIn,
  pub readonly entries: Entries,
}
  claim @walks.size >= 1 and is_well_spaced(@walks, @starts)
  claim is_allowed(@passages, @skipped, @plays) and @ending == whole_passages(@passages, @plays)
  claim 0 <= @ending <= most_passages * music.most_plays * music.most_phrases * music.longest_phrase

  // The phrases are just those of the repeats that were picked, and they run up to the ending.
  claim music.written(@phrases) == music.score(@passages, @plays)
  claim music.is_unbroken(@phrases, @ending)

  // Nothing from before the piece's "Begin at" is heard.
  claim @skipped < @passages.size
  claim every phrase in @phrases { @skipped <= phrase.passage < @passages.size }

  // The last walker reaches the front just as the music ends, unless they wait for the next piece.
  claim @starts[@walks.size - 1] + @walks[@walks.size - 1].share_of_piece() == @ending

  // Nobody waits for a phrase in a piece that's too short.
  claim if @starts[0] < @lead_in { @entries == :counted }

  // A plan that says so has each of the others enter just as one of its phrases begins.
  claim if @entries == :on_phrases {
    every at in 0..@walks.size - 1 {
      any phrase in @phrases { phrase.start == @starts[at] }
    }
  }

  // Nobody could safely enter any later, so no more of the music could be left over.
  claim every other: List<Int> {
    if is_workable(@walks, @passages, @skipped, @plays, @entries, other) {
      every at in 0..@walks.size { other[at] <= @starts[at] }
    }
  }

  // The least waits are safe when people are late, and hold nobody back when they're on time.
  claim are_safe_waits(@walks, @least_waits) and keeps_to(@least_waits, @starts)
  claim are_all_needed(@walks, @least_waits)

// The music that's over when the lead-in and the procession have had theirs. It's heard before the
// first entry, and is negative if the music is too short.
pub fn PiecePlan.leftover(self) -> Int {
  claim @lead_in + result + (@ending - @starts[0]) == whole_passages(@passages, @plays)

  @starts[0] - @lead_in
}

pub spec fn PiecePlan.is_too_short(self) -> Bool { @starts[0] < @lead_in }

// The rest of what's left over, which plays on once everyone is in place. There's none unless the
// last walker waits for the next piece, and has someone ahead.
pub fn PiecePlan.plays_on(self) -> Int {
  spec ahead = @walks.size - 1
  claim if ahead == 0 or not @walks[ahead].waits_for_next_piece {
    result == 0
  } else {
    result >= 0 and every now: Int {
      are_in_place(@walks[..ahead], @starts, now) == (now >= @ending - result)
    }
  }

  last = @walks.size - 1
  if last == 0 or not @walks[last].waits_for_next_piece { return 0 }
  var in_place = @starts[0] + @walks[0].settles()
  for at in 1..last {
    invariant every done in 0..at { @starts[done] + @walks[done].settles() <= in_place }
    invariant any done in 0..at { @starts[done] + @walks[done].settles() == in_place }

    in_place = max(in_place, @starts[at] + @walks[at].settles())
  }

  @ending - in_place
}

// If any of it did play on, the last attendant could have been counted in that much later.
pub proof fn nothing_plays_on_if_too_short(made: PiecePlan) {
  claim if made.is_too_short() { made.plays_on() == 0 }

  spec at = made.walks.size - 2
  if made.is_too_short() and at >= 0 and made.walks[at + 1].waits_for_next_piece {
    spec latest = made.ending - made.walks[at].settles()
    spec other = made.starts[..at] + [latest, made.ending]
    prove every earlier in 0..at {
      is_safe_delay(made.walks[earlier], made.walks[at], latest - made.starts[earlier])
    } by {
      spec from = made.starts[earlier]
      longer_is_safe(made.walks[earlier], made.walks[at], made.starts[at] - from, latest - from)
    }

    prove is_workable(made.walks, made.passages, made.skipped, made.plays, made.entries, other)
    prove made.starts[at] == latest
  }
}

// The first phrase of each time through each passage.
pub fn PiecePlan.rounds(self) -> List<Phrase> {
  claim every phrase in result { @phrases.has(phrase) }
  claim music.written(result) == music.first_phrases(@passages, @plays)

  found = @phrases.filter(phrase => phrase.number == 1)
  proof music.first_phrases_are_numbered_one(@passages, @plays, @phrases)
  found
}

// People are only counted in against what was asked if there's no way for them to wait for phrases.
pub spec fn enters_as_asked(made: PiecePlan, preferred: Entries) -> Bool {
  made.entries == preferred
    or (made.entries == :counted and every plays: Arrangement {
      every starts: List<Int> {
        if is_workable(made.walks, made.passages, made.skipped, plays, :on_phrases, starts) {
          starts[0] < made.lead_in
        }
      }
    })
}

// No way that has time for everyone is passed over for one that's longer or too short.
pub spec fn takes_least_music(made: PiecePlan) -> Bool {
  every plays: Arrangement {
    every starts: List<Int> {
      if is_workable(made.walks, made.passages, made.skipped, plays, made.entries, starts)
          and starts[0] >= made.lead_in {
        made.starts[0] >= made.lead_in and made.ending <= whole_passages(made.passages, plays)
      }
    }
  }
}

// If the music is too short, all that's allowed is played, and no safe starts would miss by less.
pub spec fn is_short_only_if_forced(made: PiecePlan) -> Bool {
  if made.starts[0] >= made.lead_in { return true }
  is_all_played = every at, passage in made.passages {
    at < made.skipped or made.plays[at] == passage.most
  }

  is_all_played and every plays: Arrangement {
    every starts: List<Int> {
      if is_workable(made.walks, made.passages, made.skipped, plays, :counted, starts) {
        starts[0] <= made.starts[0]
      }
    }
  }
}

// Takes the shortest arrangement that has time for everyone. If there isn't one with entries on
// phrases, people are counted in. If there's still none, it takes all the music that there is.
pub fn plan(
  walks: [Walk],
  passages: Music,
  lead_in: LeadIn,
  preferred: Entries,
  skipped: Size = 0,
) -> PiecePlan {
  require 1 <= walks.size <= most_walkers and skipped < passages.size
  claim result.walks == walks and result.passages == passages and result.lead_in == lead_in
  claim result.skipped == skipped

  claim enters_as_asked(result, preferred)
  claim takes_least_music(result)
  claim is_short_only_if_forced(result)

  party = Procession(walks)
  if preferred == :on_phrases
      and shortest_fit(party, passages, skipped, lead_in, :on_phrases) is some(plays) {
    return lay_out(party, passages, skipped, plays, lead_in, :on_phrases)
  }

  plays = shortest_fit(party, passages, skipped, lead_in, :counted)
    else music.longest_arrangement(passages, skipped)
  lay_out(party, passages, skipped, plays, lead_in, :counted)
}

// Of two that are equally long, the one that's closer to the music as written wins.
fn shortest_fit(
  party: Procession,
  passages: [Passage],
  skipped: Size,
  lead_in: LeadIn,
  entries: Entries,
) -> Arrangement? {
  require passages.size <= most_passages
  claim if result is some(best) {
    is_allowed(passages, skipped, best) and fits(party, passages, skipped, best, lead_in, entries)
  }

  claim every plays: Arrangement {
    every starts: List<Int> {
      if is_workable(party.walks, passages, skipped, plays, entries, starts)
          and starts[0] >= lead_in {
        result is some(best) and whole_passages(passages, best) <= whole_passages(passages, plays)
      }
    }
  }

  music.arrangements(passages, skipped)
    .filter(plays => fits(party, passages, skipped, plays, lead_in, entries))
    .min_by(plays => (music.running_time(passages, plays), music.change_count(plays)))
}

fn fits(
  party: Procession,
  passages: [Passage],
  skipped: Size,
  plays: [Plays],
  lead_in: LeadIn,
  entries: Entries,
) -> Bool {
  require plays.size == passages.size <= most_passages
  claim every starts: List<Int> {
    if is_workable(party.walks, passages, skipped, plays, entries, starts)
        and starts[0] >= lead_in {
      result
    }
  }

  starts_for(party, passages, skipped, plays, entries)[0] >= lead_in
}

fn starts_for(
  party: Procession,
  passages: [Passage],
  skipped: Size,
  plays: [Plays],
  entries: Entries,
) -> List<Int> {
  require plays.size == passages.size <= most_passages
  claim if entries == :on_phrases and result[0] >= 0 {
    every at in 0..result.size - 1 { music.begins_phrase(passages, plays, result[at]) }
  }

  claim every other: List<Int> {
    if is_workable(party.walks, passages, skipped, plays, entries, other) {
      every at in 0..result.size { other[at] <= result[at] }
    }
  }

  marks: List<Int> = match entries {
    :on_phrases => music.phrase_starts(passages, plays)
    :counted => []
  }

  party.starts(music.running_time(passages, plays), marks)
}

fn lay_out(
  party: Procession,
  passages: [Passage],
  skipped: Size,
  plays: [Plays],
  lead_in: LeadIn,
  entries: Entries,
) -> PiecePlan {
  proved require is_allowed(passages, skipped, plays) and skipped < passages.size <= most_passages
  proved require entries == :counted or fits(party, passages, skipped, plays, lead_in, entries)

  starts = starts_for(party, passages, skipped, plays, entries)

  // `least_waits` requires this, and the proof that planning never panics needs it spelled out.
  prove starts[starts.size - 1] - starts[0] <= Int.max_value()
  PiecePlan {
    walks: party.walks,
    starts,
    least_waits: party.least_waits(starts),
    passages,
    skipped,
    plays,
    phrases: music.perform(passages, plays),
    ending: music.running_time(passages, plays),
    lead_in,
    entries,
  }
}
