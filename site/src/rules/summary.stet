// The plan in a few sentences, and whatever is wrong with it.
import unicode
import ./music { Passage, Phrase, written_start }
import ./names { told_apart }
import ./plan { Plan }
import ./planner
import ./scene
import ./shapes
import ./units { clock, seconds }
import ./vector { Segment }
import ./wedding { Wedding }

// Anything that's nearer than this to where people stand is in their way.
const standing_room = 700.0

pub fn piece_name(wedding: Wedding, piece: Int) -> Text {
  pieces = wedding.pieces()
  told_apart(List.filled_by(pieces.size, at => own_name(pieces[at].name, "Piece {at + 1}")))[piece]
}

// Passages are numbered, and told apart, across both pieces.
pub fn passage_name(plan: Plan, piece: Int, at: Int) -> Text {
  passage_names(plan)[passages_before(plan, piece) + at]
}

fn passage_names(plan: Plan) -> List<Text> {
  names = plan.pieces.flat_map(piece => piece.passages.map(passage => passage.name))
  told_apart(List.filled_by(names.size, at => own_name(names[at], "Passage {at + 1}")))
}

pub fn passages_before(plan: Plan, piece: Int) -> Int {
  if piece == 0 { 0 } else { plan.pieces[0].passages.size }
}

fn own_name(typed: Str, if_blank: Str) -> Text {
  name = typed.trim()
  if name.is_empty() { if_blank } else { name }
}

pub proof fn no_two_passages_are_called_alike(
  plan: Plan,
  piece: Size,
  at: Size,
  other_piece: Size,
  other: Size,
) {
  require piece < plan.pieces.size and at < plan.pieces[piece].passages.size
  require other_piece < plan.pieces.size and other < plan.pieces[other_piece].passages.size
  require piece != other_piece or at != other
  claim if passage_name(plan, piece, at) returns first {
    if passage_name(plan, other_piece, other) returns second {
      unicode.name_key(first) != unicode.name_key(second)
    }
  }
}

pub fn times(count: Int) -> Text {
  match count {
    1 => "once"
    2 => "twice"
    else => "{count} times"
  }
}

pub fn allowance(passage: Passage) -> Text {
  if passage.fewest == passage.most { return "always {times(passage.most)}" }
  if passage.most == 1 { "optional" } else { "{passage.fewest} to {passage.most} times" }
}

// A passage's name, and which time through it is if it's repeated.
pub fn round_name(plan: Plan, piece: Int, phrase: Phrase) -> Text {
  name = passage_name(plan, piece, phrase.passage)
  if plan.pieces[piece].plays[phrase.passage] == 1 { return name }
  "{name} ({["1st", "2nd", "3rd", "4th", "5th", "6th"][phrase.round - 1]} time)"
}

pub fn phrase_name(plan: Plan, piece: Int, phrase: Phrase) -> Text {
  name = round_name(plan, piece, phrase)
  if plan.pieces[piece].passages[phrase.passage].phrases.size == 1 {
    name
  } else {
    "{name}, phrase {phrase.number}"
  }
}

pub fn sounding(wedding: Wedding, plan: Plan, now: Int) -> Text {
  for piece, played in plan.pieces {
    if music.phrase_at(played.phrases, now - plan.first_notes[piece]) is some(phrase) {
      return phrase_name(plan, piece, phrase)
    }
  }

  if now < 0 { return "Before the music" }
  if now >= plan.ending { return "The music has ended" }
  if now < plan.break_ends() { "The break" } else { "Before {piece_name(wedding, 1)}" }
}

// Where the playing begins, if any passages are skipped, and then the repeats and cuts.
pub fn arrangement(plan: Plan, piece: Int) -> Text {
  claim if plan.pieces[piece].skipped > 0 and plan.pieces[piece].phrases.first() is some(heard) {
    place = clock(written_start(plan.pieces[piece].passages, heard.passage))
    result.starts_with(
      "Begin {place} into the piece, at {passage_name(plan, piece, heard.passage)}."
    )
  }

  // With no repeats or cuts, the words say whether that's all of the music or only the rest of it.
  spec skipped = plan.pieces[piece].skipped
  spec plays = plan.pieces[piece].plays
  claim if every at in skipped..plays.size { plays[at] == 1 } {
    result.ends_with(
      if skipped == 0 { "Play the music as written." } else { "Play the rest as written." }
    )
  }

  played = plan.pieces[piece]
  changes = repeats_and_cuts(plan, piece)
  if played.skipped == 0 { return changes }
  first = played.phrases.first()?.passage else return changes
  "Begin {clock(written_start(played.passages, first))} into the piece, at {passage_name(plan, piece, first)}. {changes}"
}

fn repeats_and_cuts(plan: Plan, piece: Int) -> Text {
  var changes = List<Text>()
  for at, count in plan.pieces[piece].plays {
    if at < plan.pieces[piece].skipped { continue }
    if count == 0 { changes.push("Leave out {passage_name(plan, piece, at)}.") }
    if count > 1 {
      changes.push("Play {passage_name(plan, piece, at)} {times(count)}.")
    }
  }

  if not changes.is_empty() { return changes.join(" ") }
  if plan.pieces[piece].skipped == 0 {
    "Play the music as written."
  } else {
    "Play the rest as written."
  }
}

pub fn leftover(wedding: Wedding, plan: Plan, piece: Int) -> Text {
  claim result.ends_with("too short.") == plan.pieces[piece].is_too_short()

  // With two pieces, the words name this one, and give all that's missing or left over in it.
  claim if plan.has_own_music() {
    (before, after) = (plan.pieces[piece].leftover(), plan.pieces[piece].plays_on())
    result.starts_with(piece_name(wedding, piece))
      and result.contains(seconds(before.abs()))
      and (after == 0 or result.contains(seconds(after)))
  }

  played = plan.pieces[piece]
  spare = played.leftover()
  if not plan.has_own_music() {
    if spare < 0 { return "The music is {seconds(-spare)} too short." }
    if spare == 0 { return "No music is left over." }
    return "{seconds(spare)} of music is left over, and is heard before the first entry."
  }

  name = piece_name(wedding, piece)
  proof planner.nothing_plays_on_if_too_short(played)
  if spare < 0 { return "{name} is {seconds(-spare)} too short." }
  has_spare = "{name} has {seconds(spare)} left over"
  if plan.first_to_enter(piece) is none { return "{has_spare} after its lead-in." }
  if piece == 1 {
    return "{has_spare} before {wedding.party.name(plan.walks.size - 1)} enters."
  }

  "{has_spare} before the first entry, and {seconds(played.plays_on())} after everyone is in place."
}

pub fn cautions(wedding: Wedding, plan: Plan) -> List<Text> {
  // A plan that isn't all that was asked for never goes without a word.
  claim if plan.pieces[0].entries != wedding.entries { result.size >= 1 }
  claim every piece, played in plan.pieces {
    if played.is_too_short() { result.has(shortfall(wedding, plan, piece)) }
  }

  var found = List<Text>()
  if plan.pieces[0].leftover() < 0 {
    found.push(shortfall(wedding, plan, 0))
  } else if plan.pieces[0].entries != wedding.entries {
    found.push(
      "There isn’t enough music for everyone to wait for a phrase, so they’re counted in. Allow another repeat to change that."
    )
  }

  if plan.has_own_music() and plan.pieces[1].leftover() < 0 {
    found.push(shortfall(wedding, plan, 1))
  }

  if places_block_aisle(wedding) {
    found.push(
      "The row of places at the front runs into the aisle. Move the front, or send people to the other side."
    )
  }

  if line_is_crossed(wedding, plan) {
    found.push(
      "The line that waits outside the door runs into the aisle or the places at the front. Move the door, or have people wait to one side."
    )
  }

  found
}

fn shortfall(wedding: Wedding, plan: Plan, piece: Int) -> Text {
  // With two pieces, it begins by saying which is too short, and by how much.
  claim if plan.has_own_music() { result.starts_with(leftover(wedding, plan, piece)) }
  claim if plan.pieces[piece].skipped > 0 { result.ends_with("begin earlier in the piece.") }

  named = if plan.has_own_music() { "{leftover(wedding, plan, piece)} " } else { "" }
  earlier = if plan.pieces[piece].skipped > 0 { " Or begin earlier in the piece." } else { "" }
  "{named}Even with all the music that’s allowed, {what_gives_way(wedding, plan, piece)}{earlier}"
}

fn what_gives_way(wedding: Wedding, plan: Plan, piece: Int) -> Text {
  walker = plan.first_to_enter(piece)
    else return "it ends before its lead-in is over. Allow more repeats or shorten the lead-in."
  (first, start) = (wedding.party.name(walker), plan.pieces[piece].starts[0])
  entry = if start < 0 {
    "{first} has to enter {seconds(-start)} before the music begins"
  } else {
    "{first} has to enter after only {seconds(start)} of it"
  }

  if piece == 1 { return "{entry}. Allow more repeats or quicken the pace." }
  "{entry}. Allow more repeats, quicken a pace or narrow the gap."
}

// Spacing is measured along the route, so it can't see a row that's laid across an earlier leg.
fn places_block_aisle(wedding: Wedding) -> Bool {
  legs = wedding.aisle.legs()
  rows(wedding).any(row => legs[..legs.size - 1].any(leg => leg.clearance(row) < standing_room))
}

// Nor can it see an aisle that curls back behind the door, where people wait with their trains.
fn line_is_crossed(wedding: Wedding, plan: Plan) -> Bool {
  legs = wedding.aisle.legs()
  door = legs[0].from
  line = Segment { from: door, to: door.minus(legs[0].direction().times(scene.line_length(plan))) }
  (legs[1..] + rows(wedding)).any(stretch => stretch.clearance(line) < standing_room)
}

// The way from the front to each attendant's place.
fn rows(wedding: Wedding) -> List<Segment> {
  front = wedding.aisle.last_leg().to
  places = shapes.places(wedding)[..wedding.party.walkers.size - 1]
  places.map(place => Segment { from: front, to: place })
}
