// The whole procession, on one clock. Times are in ticks from the first piece's first note.
import ./piece { WhichPiece }
import ./planner { PiecePlan }
import ./procession { are_all_needed, are_in_place, are_safe_waits, is_well_spaced, keeps_to }
import ./walk { Walk }

pub const longest_break = 1200

pub type BreakLength = Int where 0 <= it <= longest_break

// The last walker's own piece, and the break before it.
pub data OwnPlan { break_length: BreakLength, first_note: Int, played: PiecePlan }

// Only this file can make a Plan, so whatever is drawn or printed from one keeps these rules.
pub type Plan {
  pub readonly walks: List<Walk>,
  pub readonly starts: List<Int>,
  pub readonly least_waits: List<Int>,
  pub readonly first_piece: PiecePlan,
  pub readonly own_music: OwnPlan?,
  pub readonly ending: Int,
}
  claim @walks.size >= 1 and is_well_spaced(@walks, @starts)

  // The others enter just as the first piece has them.
  claim @first_piece.walks == @walks
  claim every at in 0..@walks.size - 1 { @starts[at] == @first_piece.starts[at] }
  claim @walks[@walks.size - 1].waits_for_next_piece == (@own_music is not none)
  claim if @own_music is some(own) { own.played.walks == [@walks[@walks.size - 1].alone()] }
  claim if @own_music is none { @starts == @first_piece.starts }

  // The last walker reaches the front just as the music ends.
  claim @ending
    == if @own_music is some(own) {
      own.first_note + own.played.ending
    } else {
      @first_piece.ending
    }
  claim @starts[@walks.size - 1] + @walks[@walks.size - 1].reaches_front() == @ending

  // With her own music, everyone ahead is in place by the first piece's last note. She or her piece
  // begins just as the break ends, and neither of them sooner.
  claim if @own_music is some(own) {
    (last, last_note) = (@walks.size - 1, @first_piece.ending)
    are_in_place(@walks[..last], @starts, last_note)
      and min(@starts[last], own.first_note) == last_note + own.break_length
      and @starts[last] == own.first_note + own.played.starts[0]
  }

  // The least waits are safe when people are late, and hold nobody back when they're on time.
  claim are_safe_waits(@walks, @least_waits) and keeps_to(@least_waits, @starts)
  claim are_all_needed(@walks, @least_waits)

// Everyone enters to the same piece.
pub fn Plan.new(only: PiecePlan) -> Plan {
  proved require not only.walks[only.walks.size - 1].waits_for_next_piece

  Plan {
    walks: only.walks,
    starts: only.starts,
    least_waits: only.least_waits,
    first_piece: only,
    own_music: none,
    ending: only.ending,
  }
}

// The last walker waits out the first piece and the break, and then walks alone to her own.
pub fn Plan.joined(first: PiecePlan, break_length: BreakLength, own: PiecePlan) -> Plan {
  proved require first.walks[first.walks.size - 1].waits_for_next_piece
  proved require own.walks == [first.walks[first.walks.size - 1].alone()]
  claim never panics
  claim result.walks == first.walks and result.first_piece == first
  claim result.own_music is some(joined)
    and joined.played == own
    and joined.break_length == break_length

  // A piece that's shorter than her walk begins after she has set off.
  first_note = first.ending + break_length + max(-own.starts[0], 0)
  Plan {
    walks: first.walks,
    starts: first.starts[..first.starts.size - 1] + [first_note + own.starts[0]],
    least_waits: first.least_waits,
    first_piece: first,
    own_music: OwnPlan { break_length, first_note, played: own },
    ending: first_note + own.ending,
  }
}

pub fn Plan.has_own_music(self) -> Bool { @own_music is not none }

pub fn Plan.has(self, which: WhichPiece) -> Bool { which == :first or @has_own_music() }

// The pieces that there are, in the order in which they're played.
pub fn Plan.playlist(self) -> List<WhichPiece> {
  if @has_own_music() { [:first, :hers] } else { [:first] }
}

pub fn Plan.last_piece(self) -> WhichPiece {
  if @has_own_music() { :hers } else { :first }
}

pub fn Plan.played(self, which: WhichPiece) -> read PiecePlan {
  require @has(which)

  if which == :hers and @own_music is some(own) { own.played } else { @first_piece }
}

pub fn Plan.first_note(self, which: WhichPiece) -> Int {
  require @has(which)
  claim if which == :first { result == 0 } else { result + @played(:hers).ending == @ending }

  if which == :hers and @own_music is some(own) { own.first_note } else { 0 }
}

pub fn Plan.last_note(self, which: WhichPiece) -> Int { @first_note(which) + @played(which).ending }

// With one piece, there's no break.
pub fn Plan.break_length(self) -> Int { @own_music?.break_length else 0 }

pub fn Plan.break_ends(self) -> Int { @last_note(:first) + @break_length() }

// Which piece someone enters to.
pub fn Plan.piece_for(self, walker: Int) -> WhichPiece {
  if walker == @walks.size - 1 { @last_piece() } else { :first }
}

// Nobody enters to the first piece if the only walker has her own.
pub fn Plan.first_to_enter(self, which: WhichPiece) -> Int? {
  if which == :hers { return @walks.size - 1 }
  if @piece_for(0) == :first { 0 } else { none }
}
