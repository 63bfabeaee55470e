// Where in a piece the playing begins.
import widgets/toasts
import ../rules/music { Music, written_start }
import ../rules/summary
import ../rules/units { clock }
import ../rules/wedding { Piece }
import ../store

// Replaces a piece's passages, and says so if that gives "Begin at" another time.
pub fn set_music(piece: Int, marked: Music, skipped: Size) {
  before = (store.pieces.get(piece) else return).begin_at()
  store.change_piece(piece, it => it = Piece { ..it, music: marked, skipped })
  time = written_start(marked, skipped)
  if time != before {
    name = summary.passage_name(store.plan, piece, skipped)
    toasts.show("“Begin at” is now {clock(time)}, where {name} begins.")
  }
}
