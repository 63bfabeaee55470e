// What's heard when the rehearsal is played from some moment on. Times are in ticks.
import ./plan { Plan }

// A piece of the recording, which begins `offset` after its first note, and is played at `at`.
pub data Splice { at: Int, offset: Int, length: Int }

// The recording is taken to have each passage once, in the order in which they're marked.
pub fn splices(plan: Plan, from: Int) -> List<Splice> {
  var found = List<Splice>()
  for round in plan.pieces[0].phrases {
    if round.number != 1 { continue }
    length = plan.pieces[0].passages[round.passage].length()
    offset = plan.pieces[0].passages[..round.passage].sum(passage => passage.length())
    missed = max(from - round.start, 0)
    if missed < length {
      found.push(Splice {
        at: round.start + missed,
        offset: offset + missed,
        length: length - missed,
      })
    }
  }

  found
}

pub data Chime { at: Int, hertz: F64 }

// A high bell sends each person in.
pub fn bells(plan: Plan, from: Int) -> List<Chime> {
  plan.starts.filter(start => start >= from).map(start => Chime { at: start, hertz: 1174.7 })
}

// With no recording, a low note stands in for each phrase. They go around Pachelbel's bass line.
pub fn phrase_notes(plan: Plan, from: Int) -> List<Chime> {
  ground = [293.7, 220.0, 246.9, 185.0, 196.0, 146.8, 196.0, 220.0]
  notes = List.filled_by(plan.pieces[0].phrases.size, at => Chime {
    at: plan.pieces[0].phrases[at].start,
    hertz: ground[at % 8],
  })

  notes.filter(note => note.at >= from)
}
