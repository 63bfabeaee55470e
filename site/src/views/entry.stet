// What someone has entered in a field, if it was refused. The reason is shown under the field, but
// the click that leaves a field can also take it away, and then the refusal is reported instead.
import widgets/toasts
import ../undoing
import ./text_box { TextBox }

// The reports that were due as the page was left are stored under this key, one on each line.
const unreported = "unreported"

fn report(words: Str) { toasts.show(words, kind: :warning, duration: 0s) }

fn report_next_visit(words: Str) {
  earlier = Storage.get(:local, unreported) else ""
  _ = Storage.set(:local, unreported, "{earlier}{words}\n")
}

task report_last_visit {
  reports = Storage.get(:local, unreported) else return
  for words in reports.lines() { report(words) }
  _ = Storage.set(:local, unreported, none)
}

pub data Refused { typed: Text, reason: Text }

pub helper entry(label: Str, whose: Str) {
  pub var refused: Refused? = none

  // Only someone who pressed Enter is known to have been looking at the field.
  var is_enter_down = false
  var due: Text? = none

  pub fn press(event: KeyEvent) { @is_enter_down = event.key == "Enter" }

  pub fn release() { @is_enter_down = false }

  pub fn refuse(typed: Str, reason: Str) {
    @refused = Refused { typed, reason }
    quoted = if typed.is_blank() { "An empty entry" } else { "“{typed}”" }
    words = "{quoted} wasn’t used in “{label}” for {whose}. {reason}"
    @due = if @is_enter_down { none } else { words }
  }

  pub fn clear() {
    @refused = none
    @due = none
  }

  // The reason goes, though nothing has been entered in its place.
  pub fn withdraw() {
    @refused = none
    if @due.take() is some(words) { report(words) }
  }

  task report_on_closing {
    on_exit(() => withdraw())
    loop {
      await Window.wait_for(["pagehide"])
      if @due is some(words) { report_next_visit(words) }
    }
  }
}

// Ctrl+Z takes back a refused entry by itself, since that never changed the plan.
pub view EntryInput(entry: entry, text: Str, on.enter: Text, ...input) {
  <TextBox
    aria-invalid={entry.refused is not none}
    text={text}
    on.keydown={entry.press(event)}
    on.keyup={entry.release()}
    on.enter={on.enter(value)}
    on.undo={if entry.refused is none { undoing.undo() } else { entry.clear() }}
    ...
  />
}
