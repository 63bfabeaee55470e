// Where in a piece the playing begins.
import ../rules/beginning { Refusal }
import ../rules/piece { Piece, WhichPiece }
import ../rules/units { short_clock }
import ../store
import ./fields { CheckedField }
import ./refusal { Reason }

// It's none if another tab has turned her music off meanwhile.
fn read_skipped(which: WhichPiece, typed: Str) -> Size? {
  marked = try store.wedding.piece(which)?.music
  beginning.read(marked, typed) catch refusal { fail Reason { words: refusal.reason() } }
}

pub view BeginAt(which: WhichPiece, whose: Str, piece: Piece) {
  live ending = piece.written_length()

  <CheckedField
    label="Begin at"
    whose={whose}
    in_use={(piece.skipped, copy piece.music)}
    text={short_clock(piece.begin_at())}
    read={typed => read_skipped(which, typed)}
    reasons={[Refusal.partway(@ending, @ending, @ending).reason()]}
    hint="Where a passage begins in the piece as written, such as 2:32. Those before it are skipped."
    on.set={
      if value is some(skipped) {
        store.change_piece(which, it => it = Piece { ..it, skipped })
      }
    }
  />
}
