// The whole procession, on one clock. Times are in ticks from the first piece's first note.
import ./planner { PiecePlan }
import ./procession { are_all_needed, are_in_place, are_safe_waits, is_well_spaced, keeps_to }
import ./walk { Walk }

pub const longest_break = 1200

pub type BreakLength = Int where 0 <= it <= longest_break

// There's a second piece, and a break before it, if the last walker has their own music. Only this
// file can make a Plan, so whatever is drawn or printed from one keeps these rules.
pub type Plan {
  pub readonly walks: List<Walk>,
  pub readonly starts: List<Int>,
  pub readonly least_waits: List<Int>,
  pub readonly pieces: List<PiecePlan>,
  pub readonly first_notes: List<Int>,
  pub readonly break_length: BreakLength,
  pub readonly ending: Int,
}
  claim @walks.size >= 1 and is_well_spaced(@walks, @starts)
  claim 1 <= @pieces.size <= 2 and @first_notes.size == @pieces.size and @first_notes[0] == 0

  // The others enter just as the first piece has them.
  claim @pieces[0].walks == @walks
  claim every at in 0..@walks.size - 1 { @starts[at] == @pieces[0].starts[at] }
  claim @walks[@walks.size - 1].waits_for_next_piece == (@pieces.size == 2)
  claim if @pieces.size == 2 { @pieces[1].walks == [@walks[@walks.size - 1].alone()] }
  claim if @pieces.size == 1 { @starts == @pieces[0].starts }

  // The last walker reaches the front just as the music ends.
  claim @ending == @first_notes[@pieces.size - 1] + @pieces[@pieces.size - 1].ending
  claim @starts[@walks.size - 1] + @walks[@walks.size - 1].reaches_front() == @ending

  // With her own music, everyone ahead is in place by the first piece's last note. She or her piece
  // begins just as the break ends, and neither of them sooner.
  claim if @pieces.size == 2 {
    (last, last_note) = (@walks.size - 1, @pieces[0].ending)
    are_in_place(@walks[..last], @starts, last_note)
      and min(@starts[last], @first_notes[1]) == last_note + @break_length
      and @starts[last] == @first_notes[1] + @pieces[1].starts[0]
  }

  // The least waits are safe when people are late, and hold nobody back when they're on time.
  claim are_safe_waits(@walks, @least_waits) and keeps_to(@least_waits, @starts)
  claim are_all_needed(@walks, @least_waits)

// Everyone enters to the same piece.
pub fn Plan.new(only: PiecePlan) -> Plan {
  proved require not only.walks[only.walks.size - 1].waits_for_next_piece

  Plan {
    walks: only.walks,
    starts: only.starts,
    least_waits: only.least_waits,
    pieces: [only],
    first_notes: [0],
    break_length: 0,
    ending: only.ending,
  }
}

// The last walker waits out the first piece and the break, and then walks alone to her own.
pub fn Plan.joined(first: PiecePlan, break_length: BreakLength, own: PiecePlan) -> Plan {
  proved require first.walks[first.walks.size - 1].waits_for_next_piece
  proved require own.walks == [first.walks[first.walks.size - 1].alone()]
  claim never panics
  claim result.walks == first.walks and result.pieces == [first, own]
  claim result.break_length == break_length

  // A piece that's shorter than her walk begins after she has set off.
  first_note = first.ending + break_length + max(-own.starts[0], 0)
  Plan {
    walks: first.walks,
    starts: first.starts[..first.starts.size - 1] + [first_note + own.starts[0]],
    least_waits: first.least_waits,
    pieces: [first, own],
    first_notes: [0, first_note],
    break_length,
    ending: first_note + own.ending,
  }
}

pub fn Plan.has_own_music(self) -> Bool { @pieces.size == 2 }

// Which piece someone enters to.
pub fn Plan.piece_for(self, walker: Int) -> Int {
  if walker == @walks.size - 1 { @pieces.size - 1 } else { 0 }
}

pub fn Plan.last_note(self, piece: Int) -> Int { @first_notes[piece] + @pieces[piece].ending }

pub fn Plan.break_ends(self) -> Int { @last_note(0) + @break_length }

// Nobody enters to the first piece if the only walker has her own.
pub fn Plan.first_to_enter(self, piece: Int) -> Int? {
  if piece == 1 { return @walks.size - 1 }
  if @piece_for(0) == 0 { 0 } else { none }
}
