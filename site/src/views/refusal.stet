// What someone has typed in a field, if it was refused. The reason is shown under the field, but
// the click that leaves a field can also take it away, and then the refusal is reported instead.
import widgets/toasts

// The reports that were due as the page was left are stored under this key, one on each line.
const unreported = "unreported"

fn report(words: Str) { toasts.show(words, kind: :warning, duration: 0s) }

fn report_next_visit(words: Str) {
  earlier = Storage.get(:local, unreported) else ""
  _ = Storage.set(:local, unreported, "{earlier}{words}\n")
}

task report_last_visit {
  reports = Storage.get(:local, unreported) else return
  for words in reports.lines() { report(words) }
  _ = Storage.set(:local, unreported, none)
}

// A reason that's about more than its own field is shown in a toast, and not under that.
pub data Reason { words: Text, is_toast: Bool = false }

pub data Refused { typed: Text, reason: Reason }

pub helper last_refusal(label: Str, whose: Str) {
  pub var refused: Refused? = none

  // Only someone who pressed Enter is known to have been looking at the field.
  var is_enter_down = false
  var due: Text? = none

  pub fn press(event: KeyEvent) { @is_enter_down = event.key == "Enter" }

  pub fn release() { @is_enter_down = false }

  pub fn refuse(typed: Str, reason: Reason) {
    if reason.is_toast { toasts.show(reason.words, kind: :warning) }
    @refused = Refused { typed, reason }
    quoted = if typed.is_blank() { "An empty entry" } else { "“{typed}”" }
    words = "{quoted} wasn’t used in “{label}” for {whose}. {reason.words}"
    @due = if @is_enter_down { none } else { words }
  }

  pub fn clear() {
    @refused = none
    @due = none
  }

  // The reason goes, though nothing has been entered in its place.
  pub fn withdraw() {
    @refused = none
    if @due.take() is some(words) { report(words) }
  }

  task report_on_closing {
    on_exit(() => withdraw())
    loop {
      await Window.wait_for(["pagehide"])
      if @due is some(words) { report_next_visit(words) }
    }
  }
}
