// The wedding that's open, and its plan. Every change is saved at once, and can be undone.
import storage
import extra/undo
import ./rules/examples
import ./rules/piece { Piece, WhichPiece }
import ./rules/saved_wedding { SavedWedding }
import ./rules/wedding { Wedding }

var history = undo.History<Wedding>.new(200)

// Undoing past another tab's change would erase it.
live saved =
  storage.slot("wedding", SavedWedding(examples.example()), on.outside_change: @history.clear())

pub live wedding = @saved.value.wedding()
pub live plan = @wedding.plan()
pub live is_unreadable = @saved.is_unreadable
pub live can_undo = @history.can_undo()
pub live can_redo = @history.can_redo()

pub fn change(make_change: fn(edit Wedding)) {
  var next = copy @wedding
  make_change(edit next)
  if next == @wedding { return }
  @history.record(@wedding)
  @saved.set(SavedWedding(next))
}

// A field in the last walker's piece may be left just as her music is turned off.
pub fn change_piece(which: WhichPiece, make_change: fn(edit Piece)) {
  var next = copy (@wedding.piece(which) else return)
  make_change(edit next)
  change(it => it.set_piece(which, next))
}

pub fn undo_change() {
  var next = copy @wedding
  if @history.undo(edit next) { @saved.set(SavedWedding(next)) }
}

pub fn redo_change() {
  var next = copy @wedding
  if @history.redo(edit next) { @saved.set(SavedWedding(next)) }
}
