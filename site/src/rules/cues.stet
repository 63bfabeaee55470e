// The words on the two cue sheets.
import fields
import ./music { Phrase }
import ./plan { Plan }
import ./summary { passage_name, phrase_name, round_name }
import ./units { clock, seconds }
import ./wedding { Wedding }

// `ahead` is a check by eye, in case the musician is quicker or slower than the marks say.
pub data DoorCue {
  number: Int,
  time: Text,
  who: Text,
  role: Text,
  listen_for: Text,
  send: Text,
  least_wait: Text,
  ahead: Text,
}

pub DoorCue is fields.Fields

pub data MusicCue { time: Text, play: Text, length: Text, entering: Text, then: Text }

pub MusicCue is fields.Fields

// The least wait only clears the aisle if those ahead walk as was entered.
const wait_for_clear_aisle = "No one and no train in the aisle. Wait for that."

pub fn for_the_door(wedding: Wedding, plan: Plan) -> List<DoorCue> {
  claim result.size == plan.starts.size and every at, cue in result {
    (cue.number, cue.who, cue.time) == (at + 1, wedding.party.name(at), clock(plan.starts[at]))
  }

  claim result[0].least_wait == "" and every at in 1..result.size {
    result[at].least_wait == "{seconds(plan.least_waits[at])} after {result[at - 1].who}"
  }

  // The door is told of each wait for a clear aisle. The first walker has nobody to wait for.
  claim every at in 1..result.size {
    if wedding.party.walkers[at].waits_for_clear_aisle { result[at].ahead == wait_for_clear_aisle }
  }

  List.filled_by(plan.starts.size, at => {
    phrase = music.phrase_at(plan.pieces[0].phrases, plan.starts[at])
    (who, role) = (wedding.party.name(at), wedding.party.walkers[at].role.trim())
    DoorCue {
      number: at + 1,
      time: clock(plan.starts[at]),
      who,
      role: if role == who { "" } else { role },
      listen_for: phrase.map(it => phrase_name(plan, 0, it)) else "No music yet",
      send: when_to_send(wedding, plan, at, phrase),
      least_wait: if at == 0 { "" } else { after_leader(wedding, at, plan.least_waits[at]) },
      ahead: who_is_ahead(wedding, plan, at),
    }
  })
}

fn when_to_send(wedding: Wedding, plan: Plan, at: Int, phrase: Phrase?) -> Text {
  start = plan.starts[at]
  if phrase is some(heard) {
    return if heard.start == start {
      "As it begins"
    } else {
      "{seconds(start - heard.start)} after it begins"
    }
  }

  if at == 0 { return "{seconds(-start)} before the first note" }
  after_leader(wedding, at, start - plan.starts[at - 1])
}

fn after_leader(wedding: Wedding, at: Int, ticks: Int) -> Text {
  "{seconds(ticks)} after {wedding.party.name(at - 1)}"
}

fn who_is_ahead(wedding: Wedding, plan: Plan, at: Int) -> Text {
  if at == 0 { return "The aisle is empty" }
  if wedding.party.walkers[at].waits_for_clear_aisle { return wait_for_clear_aisle }
  (name, leader) = (wedding.party.name(at - 1), plan.walks[at - 1])
  feet = leader.feet(plan.starts[at] - plan.starts[at - 1])
  if feet > leader.aisle { return "{name} has turned aside" }
  if feet == leader.aisle { return "{name} is at the front" }
  "{name} is {wedding.units.length().show_roughly(feet)} along"
}

// How the musician knows when to begin, and the repeats and cuts in brief.
pub fn opening(wedding: Wedding, plan: Plan) -> Text {
  (first, start) = (wedding.party.name(0), plan.starts[0])
  timing = if start < 0 {
    "Begin {seconds(-start)} after {first} enters."
  } else if start == 0 {
    "Begin as {first} enters."
  } else {
    "Begin when the door is ready, and {first} enters after {seconds(start)}."
  }

  "{timing} {summary.arrangement(plan, 0)}"
}

// There's a cue for each time through each passage.
pub fn for_the_musician(wedding: Wedding, plan: Plan) -> List<MusicCue> {
  claim result.size == plan.pieces[0].rounds().size and every at, round in plan.pieces[0].rounds() {
    (result[at].play, result[at].time) == (round_name(plan, 0, round), clock(round.start))
  }

  rounds = plan.pieces[0].rounds()
  List.filled_by(rounds.size, at => {
    round = rounds[at]
    length = plan.pieces[0].passages[round.passage].length()
    MusicCue {
      time: clock(round.start),
      play: round_name(plan, 0, round),
      length: seconds(length),
      entering: entering(wedding, plan, round.start, round.start + length),
      then: match rounds.get(at + 1) {
        some(next) => moving_on(plan, round.passage, next.passage)
        none => "End at {clock(plan.ending)}, as {wedding.party.name(plan.starts.size - 1)} reaches the front"
      },
    }
  })
}

fn entering(wedding: Wedding, plan: Plan, from: Int, to: Int) -> Text {
  var found = List<Text>()
  for at, start in plan.starts {
    if from <= start < to { found.push("{wedding.party.name(at)} at {clock(start)}") }
  }

  found.join(", ")
}

fn moving_on(plan: Plan, from: Int, to: Int) -> Text {
  if to == from { return "Repeat" }
  if to == from + 1 { "Go on" } else { "Cut to {passage_name(plan, 0, to)}" }
}
