// What Undo and Redo do. During a drawing they leave the wedding alone, since nobody would see
// what they'd changed, and finishing the drawing would put it past redoing.
import ./sketch
import ./store

pub live can_undo = if sketch.is_open { not sketch.points.is_empty() } else { store.can_undo }
pub live can_redo = not sketch.is_open and store.can_redo

pub fn undo() {
  if sketch.is_open { sketch.take_back() } else { store.undo_change() }
}

pub fn redo() {
  if @can_redo { store.redo_change() }
}
