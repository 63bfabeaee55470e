// Where in a piece the playing begins.
import ../rules/beginning { Refusal }
import ../rules/piece { Piece, WhichPiece }
import ../rules/units { short_clock }
import ../rules/wedding
import ../store
import ./entry { EntryInput, entry }
import ./fields { Note }

// Like a measurement's field, it goes back to what it had if what's typed can't be used.
pub view BeginAt(which: WhichPiece, whose: Str, piece: Piece) {
  live field = entry("Begin at", whose)
  live time = short_clock(piece.begin_at())
  live ending = piece.written_length()

  task forget_refusal {
    restart on @time, piece.music

    @field.withdraw()
  }

  fn take_entry(typed: Str) {
    marked = (store.wedding.piece(which) else return).music
    skipped = beginning.read(marked, typed) catch refused {
      return @field.refuse(typed, refused.reason())
    }

    @field.clear()
    store.change_piece(which, it => it = Piece { ..it, skipped })
  }

  <label>
    "Begin at"
    <EntryInput entry={@field} aria-label="Begin at" text={@time} on.enter={take_entry(value)}/>
    <Note
      hint="Where a passage begins in the piece as written, such as 2:32. Those before it are skipped."
      refusal={@field.refused?.reason else ""}
      room_for={[Refusal.partway(@ending, @ending, @ending).reason()]}
      is_refused={@field.refused is not none}
    />
  </label>
}
