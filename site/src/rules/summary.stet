// The plan in a few sentences, and whatever is wrong with it.
import ./crossings { line_is_crossed, places_block_aisle }
import ./music { written_start }
import ./names { passage_name, piece_name }
import ./piece { WhichPiece }
import ./plan { Plan }
import ./planner
import ./units { clock, seconds, times }
import ./wedding { Wedding }

// Where the playing begins, if any passages are skipped, and then the repeats and cuts.
pub fn arrangement(plan: Plan, which: WhichPiece) -> Text {
  claim if plan.played(which).skipped > 0 and plan.played(which).phrases.first() is some(heard) {
    place = clock(written_start(plan.played(which).passages, heard.passage))
    result.starts_with(
      "Begin {place} into the piece, at {passage_name(plan, which, heard.passage)}."
    )
  }

  // With no repeats or cuts, the words say whether that's all of the music or only the rest of it.
  spec skipped = plan.played(which).skipped
  spec plays = plan.played(which).plays
  claim if every at in skipped..plays.size { plays[at] == 1 } {
    result.ends_with(
      if skipped == 0 { "Play the music as written." } else { "Play the rest as written." }
    )
  }

  played = plan.played(which)
  changes = repeats_and_cuts(plan, which)
  if played.skipped == 0 { return changes }
  first = played.phrases.first()?.passage else return changes
  "Begin {clock(written_start(played.passages, first))} into the piece, at {passage_name(plan, which, first)}. {changes}"
}

fn repeats_and_cuts(plan: Plan, which: WhichPiece) -> Text {
  var changes = List<Text>()
  for at, count in plan.played(which).plays {
    if at < plan.played(which).skipped { continue }
    if count == 0 { changes.push("Leave out {passage_name(plan, which, at)}.") }
    if count > 1 {
      changes.push("Play {passage_name(plan, which, at)} {times(count)}.")
    }
  }

  if not changes.is_empty() { return changes.join(" ") }
  if plan.played(which).skipped == 0 {
    "Play the music as written."
  } else {
    "Play the rest as written."
  }
}

pub fn leftover(wedding: Wedding, plan: Plan, which: WhichPiece) -> Text {
  claim result.ends_with("too short.") == plan.played(which).is_too_short()

  // With two pieces, the words name this one, and give all that's missing or left over in it.
  claim if plan.has_own_music() {
    (before, after) = (plan.played(which).leftover(), plan.played(which).plays_on())
    result.starts_with(piece_name(wedding, which))
      and result.contains(seconds(before.abs()))
      and (after == 0 or result.contains(seconds(after)))
  }

  played = plan.played(which)
  spare = played.leftover()
  if not plan.has_own_music() {
    if spare < 0 { return "The music is {seconds(-spare)} too short." }
    if spare == 0 { return "No music is left over." }
    return "{seconds(spare)} of music is left over, and is heard before the first entry."
  }

  name = piece_name(wedding, which)
  proof planner.nothing_plays_on_if_too_short(played)
  if spare < 0 { return "{name} is {seconds(-spare)} too short." }
  has_spare = "{name} has {seconds(spare)} left over"
  if plan.first_to_enter(which) is none { return "{has_spare} after its lead-in." }
  if which == :hers {
    return "{has_spare} before {wedding.party.name(plan.walks.size - 1)} enters."
  }

  "{has_spare} before the first entry, and {seconds(played.plays_on())} after everyone is in place."
}

pub fn cautions(wedding: Wedding, plan: Plan) -> List<Text> {
  // A plan that isn't all that was asked for never goes without a word.
  claim if plan.first_piece.entries != wedding.entries { result.size >= 1 }
  claim every which: WhichPiece {
    if plan.has(which) and plan.played(which).is_too_short() {
      result.has(shortfall(wedding, plan, which))
    }
  }

  var found = List<Text>()
  if plan.first_piece.leftover() < 0 {
    found.push(shortfall(wedding, plan, :first))
  } else if plan.first_piece.entries != wedding.entries {
    found.push(
      "There isn’t enough music for everyone to wait for a phrase, so they’re counted in. Allow another repeat to change that."
    )
  }

  if plan.has_own_music() and plan.played(:hers).leftover() < 0 {
    found.push(shortfall(wedding, plan, :hers))
  }

  if places_block_aisle(wedding) {
    found.push(
      "The row of places at the front runs into the aisle. Move the front, or send people to the other side."
    )
  }

  if line_is_crossed(wedding, plan) {
    found.push(
      "The line that waits outside the door runs into the aisle or the places at the front. Move the door, or have people wait to one side."
    )
  }

  found
}

fn shortfall(wedding: Wedding, plan: Plan, which: WhichPiece) -> Text {
  // With two pieces, it begins by saying which is too short, and by how much.
  claim if plan.has_own_music() { result.starts_with(leftover(wedding, plan, which)) }
  claim if plan.played(which).skipped > 0 { result.ends_with("begin earlier in the piece.") }

  named = if plan.has_own_music() { "{leftover(wedding, plan, which)} " } else { "" }
  earlier = if plan.played(which).skipped > 0 { " Or begin earlier in the piece." } else { "" }
  "{named}Even with all the music that’s allowed, {what_gives_way(wedding, plan, which)}{earlier}"
}

fn what_gives_way(wedding: Wedding, plan: Plan, which: WhichPiece) -> Text {
  walker = plan.first_to_enter(which)
    else return "it ends before its lead-in is over. Allow more repeats or shorten the lead-in."
  (first, start) = (wedding.party.name(walker), plan.played(which).starts[0])
  entry = if start < 0 {
    "{first} has to enter {seconds(-start)} before the music begins"
  } else {
    "{first} has to enter after only {seconds(start)} of it"
  }

  if which == :hers { return "{entry}. Allow more repeats or quicken the pace." }
  "{entry}. Allow more repeats, quicken a pace or narrow the gap."
}
