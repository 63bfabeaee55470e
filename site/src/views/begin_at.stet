// Where in a piece the playing begins.
import widgets/toasts
import ../rules/beginning { Refusal }
import ../rules/music { Music, written_start }
import ../rules/summary
import ../rules/units { clock }
import ../rules/wedding { Piece }
import ../store
import ./fields { Note }

// Like a measurement's field, it goes back to what it had if what's typed can't be used.
pub view BeginAt(piece: Int, entered: Piece) {
  var refusal: Text? = none
  live time = clock(entered.begin_at())
  live ending = written_start(entered.music, entered.music.size)

  task forget_refusal {
    restart on @time, entered.music

    @refusal = none
  }

  fn take_entry(typed: Str) {
    marked = (store.pieces.get(piece) else return).music
    skipped = beginning.read(marked, typed) catch refused {
      @refusal = refused.reason()
      return
    }

    @refusal = none
    store.change_piece(piece, it => it = Piece { ..it, skipped })
  }

  <label>
    "Begin at"
    <input
      aria-label="Begin at"
      aria-invalid={@refusal is not none}
      value={@time.strip_suffix(".0") else @time}
      on.change={take_entry(value)}
    />
    <Note
      hint="Where a passage begins in the piece as written, such as 2:32. Those before it are skipped."
      refusal={@refusal else ""}
      room_for={[Refusal.partway(@ending, @ending, @ending).reason()]}
      is_refused={@refusal is not none}
    />
  </label>
}

// Replaces a piece's passages, and says so if that gives "Begin at" another time.
pub fn set_music(piece: Int, marked: Music, skipped: Size) {
  before = (store.pieces.get(piece) else return).begin_at()
  store.change_piece(piece, it => it = Piece { ..it, music: marked, skipped })
  time = written_start(marked, skipped)
  if time != before {
    name = summary.passage_name(store.plan, piece, skipped)
    toasts.show("“Begin at” is now {clock(time)}, where {name} begins.")
  }
}
