// The words on the two cue sheets.
import fields
import ./music { Phrase }
import ./names { Heard, passage_name, phrase_name, piece_name, round_name }
import ./piece { WhichPiece }
import ./plan { Plan }
import ./summary
import ./units { clock, seconds }
import ./wedding { Wedding }

// `ahead` is a check by eye, in case the musician is quicker or slower than the marks say.
pub data DoorCue {
  number: Int,
  time: Text,
  who: Text,
  role: Text,
  listen_for: Heard,
  send: Text,
  least_wait: Text,
  ahead: Text,
}

pub DoorCue is fields.Fields

// `goes_on` is false if `then` is a repeat, a cut or the end.
pub data MusicCue {
  time: Text,
  play: Text,
  length: Text,
  entering: Text,
  then: Text,
  goes_on: Bool,
}

pub MusicCue is fields.Fields

// The least wait only clears the aisle if those ahead walk as was entered.
const wait_for_clear_aisle = "No one and no train in the aisle. Wait for that."
const wait_for_everyone = "Everyone is in place. Wait for that."

pub fn for_the_door(wedding: Wedding, plan: Plan) -> List<DoorCue> {
  claim result.size == plan.starts.size and every at, cue in result {
    (cue.number, cue.who, cue.time) == (at + 1, wedding.party.name(at), clock(plan.starts[at]))
  }

  claim result[0].least_wait == "" and every at in 1..result.size {
    result[at].least_wait == "{seconds(plan.least_waits[at])} after {result[at - 1].who}"
  }

  // The door is told of each wait for a clear aisle. The first walker has nobody to wait for, and
  // one with her own music waits for more than that.
  claim every at in 1..result.size {
    if wedding.party.walkers[at].waits_for_clear_aisle and plan.piece_for(at) == :first {
      result[at].ahead == wait_for_clear_aisle
    }
  }

  claim if plan.has_own_music() { result[result.size - 1].ahead == wait_for_everyone }

  List.filled_by(plan.starts.size, at => {
    which = plan.piece_for(at)
    phrase = music.phrase_at(plan.played(which).phrases, plan.starts[at] - plan.first_note(which))
    (who, role) = (wedding.party.name(at), wedding.party.walkers[at].role.trim())
    DoorCue {
      number: at + 1,
      time: clock(plan.starts[at]),
      who,
      role: if role == who { "" } else { role },
      listen_for: what_is_heard(wedding, plan, which, phrase),
      send: when_to_send(wedding, plan, at, phrase),
      least_wait: if at == 0 { "" } else { after_leader(wedding, at, plan.least_waits[at]) },
      ahead: who_is_ahead(wedding, plan, at),
    }
  })
}

fn what_is_heard(wedding: Wedding, plan: Plan, which: WhichPiece, phrase: Phrase?) -> Heard {
  heard = phrase.map(it => phrase_name(plan, which, it))
  if which == :first { return heard else Heard { words: "No music yet" } }
  name = piece_name(wedding, which)
  named = heard else return Heard { words: "The silence before {name}" }
  Heard { ..named, words: "{name}: {named.words}" }
}

fn when_to_send(wedding: Wedding, plan: Plan, at: Int, phrase: Phrase?) -> Text {
  which = plan.piece_for(at)
  start = plan.starts[at] - plan.first_note(which)
  if phrase is some(heard) {
    return if heard.start == start {
      "As it begins"
    } else {
      "{seconds(start - heard.start)} after it begins"
    }
  }

  if which == :hers {
    return after_first_piece(wedding, plan, plan.starts[at] - plan.last_note(:first))
  }

  if at == 0 { return "{seconds(-start)} before the first note" }
  after_leader(wedding, at, start - plan.starts[at - 1])
}

fn after_first_piece(wedding: Wedding, plan: Plan, ticks: Int) -> Text {
  // With nobody ahead and no lead-in, all of it may be left out, and then there's no end to hear.
  if plan.last_note(:first) == 0 { return "When the musician is ready" }
  name = piece_name(wedding, :first)
  if ticks == 0 { "As {name} ends" } else { "{seconds(ticks)} after {name} ends" }
}

fn after_leader(wedding: Wedding, at: Int, ticks: Int) -> Text {
  "{seconds(ticks)} after {wedding.party.name(at - 1)}"
}

fn who_is_ahead(wedding: Wedding, plan: Plan, at: Int) -> Text {
  if plan.piece_for(at) == :hers { return wait_for_everyone }
  if at == 0 { return "The aisle is empty" }
  if wedding.party.walkers[at].waits_for_clear_aisle { return wait_for_clear_aisle }
  (name, leader) = (wedding.party.name(at - 1), plan.walks[at - 1])
  feet = leader.feet(plan.starts[at] - plan.starts[at - 1])
  if feet > leader.aisle { return "{name} has turned aside" }
  if feet == leader.aisle { return "{name} is at the front" }
  "{name} is {wedding.units.length().show_roughly(feet)} along"
}

pub fn about_the_break(wedding: Wedding, plan: Plan) -> Text {
  (first, own) = (piece_name(wedding, :first), piece_name(wedding, :hers))
  "{first} ends at {clock(plan.last_note(:first))}, and there’s a break of {seconds(plan.break_length())} before {own}."
}

// How the musician knows when to begin a piece, and its repeats and cuts in brief.
pub fn opening(wedding: Wedding, plan: Plan, which: WhichPiece) -> Text {
  // Her piece's first note is a time on the sheet's clock, which mustn't pass for a place in it.
  claim if which == :hers {
    result.starts_with("Come in at {clock(plan.first_note(:hers))} on this sheet’s clock, ")
  }

  "{when_to_begin(wedding, plan, which)} {summary.arrangement(plan, which)}"
}

fn when_to_begin(wedding: Wedding, plan: Plan, which: WhichPiece) -> Text {
  walker = plan.first_to_enter(which)
    else return "Begin when the door is ready. Nobody enters to this piece."
  (first, start) = (wedding.party.name(walker), plan.played(which).starts[0])
  begin = if which == :first {
    "Begin"
  } else {
    "Come in at {clock(plan.first_note(which))} on this sheet’s clock,"
  }

  if start < 0 { return "{begin} {seconds(-start)} after {first} enters." }
  if start == 0 { return "{begin} as {first} enters." }
  signal = if which == :first { "when the door is ready" } else { "as the break ends" }
  "{begin} {signal}, and {first} enters after {seconds(start)}."
}

// There's a cue for each time through each passage of the piece.
pub fn for_the_musician(wedding: Wedding, plan: Plan, which: WhichPiece) -> List<MusicCue> {
  claim result.size == plan.played(which).rounds().size
    and every at, round in plan.played(which).rounds() {
      (result[at].play, result[at].time)
        == (round_name(plan, which, round), clock(plan.first_note(which) + round.start))
    }

  rounds = plan.played(which).rounds()
  List.filled_by(rounds.size, at => {
    round = rounds[at]
    start = plan.first_note(which) + round.start
    length = plan.played(which).passages[round.passage].length()
    next = rounds.get(at + 1)?.passage
    goes_on = next == round.passage + 1
    MusicCue {
      time: clock(start),
      play: round_name(plan, which, round),
      length: seconds(length),
      entering: entering(wedding, plan, start, start + length),
      then: match next {
        none => closing(wedding, plan, which)
        some(_) if goes_on => "Go on"
        some(to) if to == round.passage => "Repeat"
        some(to) => "Cut to {passage_name(plan, which, to)}"
      },
      goes_on,
    }
  })
}

fn closing(wedding: Wedding, plan: Plan, which: WhichPiece) -> Text {
  end = "End at {clock(plan.last_note(which))}"
  if which != plan.last_piece() { return "{end}, for the break" }
  "{end}, as {wedding.party.name(plan.starts.size - 1)} reaches the front"
}

fn entering(wedding: Wedding, plan: Plan, from: Int, to: Int) -> Text {
  var found = List<Text>()
  for at, start in plan.starts {
    if from <= start < to { found.push("{wedding.party.name(at)} at {clock(start)}") }
  }

  found.join(", ")
}
