// What's heard when the rehearsal is played from some moment on. Times are in ticks.
import ./music { written_start }
import ./plan { Plan }

// A stretch of one piece's recording, which begins `offset` after its first note, and is played at
// `at`.
pub data Splice { piece: Int, at: Int, offset: Int, length: Int }

// The recording is taken to have each passage once, in the order in which they're marked.
pub fn splices(plan: Plan, piece: Int, from: Int) -> List<Splice> {
  // Nothing is played from before the piece's "Begin at".
  claim every splice in result {
    splice.piece == piece
      and splice.offset >= written_start(plan.pieces[piece].passages, plan.pieces[piece].skipped)
  }

  played = plan.pieces[piece]
  var found = List<Splice>()
  for round in played.phrases {
    if round.number != 1 { continue }
    start = plan.first_notes[piece] + round.start
    length = played.passages[round.passage].length()
    offset = written_start(played.passages, round.passage)
    missed = max(from - start, 0)
    if missed < length {
      found.push(Splice {
        piece,
        at: start + missed,
        offset: offset + missed,
        length: length - missed,
      })
    }
  }

  found
}

const ringing = 20

pub data Chime { at: Int, hertz: F64, length: Int = ringing }

// A high bell sends each person in.
pub fn bells(plan: Plan, from: Int) -> List<Chime> {
  plan.starts.filter(start => start >= from).map(start => Chime { at: start, hertz: 1174.7 })
}

// With no recording, a low note stands in for each phrase. They go around Pachelbel's bass line.
pub fn phrase_notes(plan: Plan, piece: Int, from: Int) -> List<Chime> {
  ground = [293.7, 220.0, 246.9, 185.0, 196.0, 146.8, 196.0, 220.0]
  phrases = plan.pieces[piece].phrases
  notes = List.filled_by(phrases.size, at => {
    start = plan.first_notes[piece] + phrases[at].start

    // No note rings on into the break.
    room = if piece < plan.pieces.size - 1 { plan.last_note(piece) - start } else { ringing }
    Chime { at: start, hertz: ground[at % 8], length: min(ringing, room) }
  })

  notes.filter(note => note.at >= from)
}

// Each piece is heard from its recording, if it's one of those that are `recorded`, or else as
// notes.
pub fn sounds(plan: Plan, recorded: [Int], from: Int) -> (List<Chime>, List<Splice>) {
  var chimes = bells(plan, from), stretches = List<Splice>()
  for piece in 0..plan.pieces.size {
    if recorded.has(piece) {
      stretches += splices(plan, piece, from)
    } else {
      chimes += phrase_notes(plan, piece, from)
    }
  }

  (chimes, stretches)
}
