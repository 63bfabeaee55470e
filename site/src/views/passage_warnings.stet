// What the page says before a passage is removed or moved.
import widgets/dialog
import widgets/toasts
import ../rules/names
import ../rules/piece { Piece, WhichPiece }
import ../speaker
import ../store

// The marks describe the recording in their order, from its first note.
const recording_warning = "If you remove or move a passage, the later passages will no longer line up with the recording. To allow a cut, set “Play at least” to “can be left out” instead."

// The sheet finds its place in the track by adding up the passages in the list.
const sheet_warning = "This piece begins partway through. If you remove or move a passage, the sheet’s place in the track may no longer be right. Leave skipped passages in the list."

// What removing or moving one of a piece's passages could put out of line. It's empty if nothing.
pub fn warning_for(which: WhichPiece, piece: Piece) -> Text {
  var warnings = List<Text>()
  if piece.skipped > 0 { warnings.push(sheet_warning) }
  if speaker.recordings.has(which) { warnings.push(recording_warning) }
  warnings.join(" ")
}

// Asks first, if that could put anything out of line. Removing the last passage can't.
pub fn may_remove(which: WhichPiece, at: Int) -> Bool {
  piece = copy (store.wedding.piece(which) else return false)
  warning = warning_for(which, piece)
  if warning.is_empty() or at >= piece.music.size - 1 { return true }
  question = "Remove {names.passage_name(store.plan, which, at)}?"
  if not await dialog.confirm(question, detail: warning, accept: "Remove", is_destructive: true) {
    return false
  }

  // Undo or another tab may have changed the passages while the question was open.
  if store.wedding.piece(which)?.music == piece.music { return true }
  toasts.show("The passages have changed, so none was removed.", kind: :warning)
  false
}
