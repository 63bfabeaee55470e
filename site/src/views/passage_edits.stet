import widgets/toasts
import ../rules/names
import ../rules/piece { Piece, WhichPiece }
import ../rules/units { clock }
import ../store

// Makes one of a piece's edits to its passages. It says so if that's refused, or if it gives
// "Begin at" another time.
pub fn edit_passages(which: WhichPiece, make_edit: fn(Piece) -> Piece?) {
  before = copy (store.wedding.piece(which) else return)
  after = make_edit(before) else return toasts.show(
    "That’s too many ways to play it. Allow fewer repeats of another passage first.",
    kind: :warning,
  )

  store.change_piece(which, it => it = after)
  if after.begin_at() != before.begin_at() {
    name = names.passage_name(store.plan, which, after.skipped)
    toasts.show("“Begin at” is now {clock(after.begin_at())}, where {name} begins.")
  }
}
