// The plan in a few sentences, and whatever is wrong with it.
import unicode
import ./music { Passage, Phrase }
import ./names { told_apart }
import ./plan { Plan }
import ./scene
import ./shapes
import ./units { seconds }
import ./vector { Segment }
import ./wedding { Wedding }

// Anything that's nearer than this to where people stand is in their way.
const standing_room = 700.0

pub fn passage_name(plan: Plan, at: Int) -> Text {
  told_apart(List.filled_by(plan.pieces[0].passages.size, index => own_name(plan, index)))[at]
}

fn own_name(plan: Plan, at: Int) -> Text {
  name = plan.pieces[0].passages[at].name.trim()
  if name.is_empty() { "Passage {at + 1}" } else { name }
}

pub proof fn no_two_passages_are_called_alike(plan: Plan, earlier: Size, later: Size) {
  require earlier < later < plan.pieces[0].passages.size
  claim if passage_name(plan, earlier) returns first {
    if passage_name(plan, later) returns second {
      unicode.name_key(first) != unicode.name_key(second)
    }
  }
}

pub fn times(count: Int) -> Text {
  match count {
    1 => "once"
    2 => "twice"
    else => "{count} times"
  }
}

pub fn allowance(passage: Passage) -> Text {
  if passage.fewest == passage.most { return "always {times(passage.most)}" }
  if passage.most == 1 { "optional" } else { "{passage.fewest} to {passage.most} times" }
}

// A passage's name, and which time through it is if it's repeated.
pub fn round_name(plan: Plan, phrase: Phrase) -> Text {
  name = passage_name(plan, phrase.passage)
  if plan.pieces[0].plays[phrase.passage] == 1 { return name }
  "{name} ({["1st", "2nd", "3rd", "4th", "5th", "6th"][phrase.round - 1]} time)"
}

pub fn phrase_name(plan: Plan, phrase: Phrase) -> Text {
  name = round_name(plan, phrase)
  if plan.pieces[0].passages[phrase.passage].phrases.size == 1 {
    name
  } else {
    "{name}, phrase {phrase.number}"
  }
}

pub fn sounding(plan: Plan, now: Int) -> Text {
  if music.phrase_at(plan.pieces[0].phrases, now) is some(phrase) {
    return phrase_name(plan, phrase)
  }

  if now < 0 { "Before the music" } else { "The music has ended" }
}

pub fn arrangement(plan: Plan) -> Text {
  var changes = List<Text>()
  for at, count in plan.pieces[0].plays {
    if count == 0 { changes.push("Leave out {passage_name(plan, at)}.") }
    if count > 1 {
      changes.push("Play {passage_name(plan, at)} {times(count)}.")
    }
  }

  if changes.is_empty() { "Play the music as written." } else { changes.join(" ") }
}

pub fn leftover(plan: Plan) -> Text {
  claim result.ends_with("too short.") == (plan.starts[0] < plan.pieces[0].lead_in)

  spare = plan.pieces[0].leftover()
  if spare < 0 { return "The music is {seconds(-spare)} too short." }
  if spare == 0 { return "No music is left over." }
  "{seconds(spare)} of music is left over, and is heard before the first entry."
}

pub fn cautions(wedding: Wedding, plan: Plan) -> List<Text> {
  // A plan that isn't all that was asked for never goes without a word.
  claim if plan.starts[0] < plan.pieces[0].lead_in or plan.pieces[0].entries != wedding.entries {
    result.size >= 1
  }

  var found = List<Text>()
  if plan.pieces[0].leftover() < 0 {
    found.push(shortfall(wedding, plan))
  } else if plan.pieces[0].entries != wedding.entries {
    found.push(
      "There isn’t enough music for everyone to wait for a phrase, so they’re counted in. Allow another repeat to change that."
    )
  }

  if places_block_aisle(wedding) {
    found.push(
      "The row of places at the front runs into the aisle. Move the front, or send people to the other side."
    )
  }

  if line_is_crossed(wedding, plan) {
    found.push(
      "The line that waits outside the door runs into the aisle or the places at the front. Move the door, or have people wait to one side."
    )
  }

  found
}

fn shortfall(wedding: Wedding, plan: Plan) -> Text {
  (first, start) = (wedding.party.name(0), plan.starts[0])
  result = if start < 0 {
    "{first} has to enter {seconds(-start)} before the music begins"
  } else {
    "{first} has to enter after only {seconds(start)} of it"
  }

  "Even with all the music that’s allowed, {result}. Allow more repeats, quicken a pace or narrow the gap."
}

// Spacing is measured along the route, so it can't see a row that's laid across an earlier leg.
fn places_block_aisle(wedding: Wedding) -> Bool {
  legs = wedding.aisle.legs()
  rows(wedding).any(row => legs[..legs.size - 1].any(leg => leg.clearance(row) < standing_room))
}

// Nor can it see an aisle that curls back behind the door, where people wait with their trains.
fn line_is_crossed(wedding: Wedding, plan: Plan) -> Bool {
  legs = wedding.aisle.legs()
  door = legs[0].from
  line = Segment { from: door, to: door.minus(legs[0].direction().times(scene.line_length(plan))) }
  (legs[1..] + rows(wedding)).any(stretch => stretch.clearance(line) < standing_room)
}

// The way from the front to each attendant's place.
fn rows(wedding: Wedding) -> List<Segment> {
  front = wedding.aisle.last_leg().to
  places = shapes.places(wedding)[..wedding.party.walkers.size - 1]
  places.map(place => Segment { from: front, to: place })
}
