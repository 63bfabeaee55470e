// What's heard when the rehearsal is played from some moment on. Times are in ticks.
import ./music { written_start }
import ./piece { WhichPiece }
import ./plan { Plan }

// A stretch of one piece's recording, which begins `offset` after its first note, and is played at
// `at`.
pub data Splice { which: WhichPiece, at: Int, offset: Int, length: Int }

// The recording is taken to have each passage once, in the order in which they're marked.
pub fn splices(plan: Plan, which: WhichPiece, from: Int) -> List<Splice> {
  // Nothing is played from before the piece's "Begin at".
  claim every splice in result {
    splice.which == which
      and splice.offset >= written_start(plan.played(which).passages, plan.played(which).skipped)
  }

  played = plan.played(which)
  var found = List<Splice>()
  for round in played.rounds() {
    invariant every splice in found {
      splice.which == which and splice.offset >= written_start(played.passages, played.skipped)
    }

    start = plan.first_note(which) + round.start
    length = played.passages[round.passage].length()
    offset = written_start(played.passages, round.passage)
    missed = max(from - start, 0)
    if missed < length {
      found.push(Splice {
        which,
        at: start + missed,
        offset: offset + missed,
        length: length - missed,
      })
    }
  }

  found
}

const ringing = 20

pub data Chime { at: Int, hertz: F64, length: Int = ringing }

// A high bell sends each person in.
pub fn bells(plan: Plan, from: Int) -> List<Chime> {
  plan.starts.filter(start => start >= from).map(start => Chime { at: start, hertz: 1174.7 })
}

// With no recording, a low note stands in for each phrase. They go around Pachelbel's bass line.
pub fn phrase_notes(plan: Plan, which: WhichPiece, from: Int) -> List<Chime> {
  ground = [293.7, 220.0, 246.9, 185.0, 196.0, 146.8, 196.0, 220.0]
  phrases = plan.played(which).phrases
  notes = List.filled_by(phrases.size, at => {
    start = plan.first_note(which) + phrases[at].start

    // No note rings on into the break.
    room = if which != plan.last_piece() { plan.last_note(which) - start } else { ringing }
    Chime { at: start, hertz: ground[at % 8], length: min(ringing, room) }
  })

  notes.filter(note => note.at >= from)
}

// Each piece is heard from its recording, if it's one of those that are `recorded`, or else as
// notes.
pub fn sounds(plan: Plan, recorded: [WhichPiece], from: Int) -> (List<Chime>, List<Splice>) {
  var chimes = bells(plan, from), stretches = List<Splice>()
  for which in plan.playlist() {
    if recorded.has(which) {
      stretches += splices(plan, which, from)
    } else {
      chimes += phrase_notes(plan, which, from)
    }
  }

  (chimes, stretches)
}
