// The box of every field that's typed in. The browser undoes typing by replaying it backward on
// whatever the box holds by then, which makes up a value once the page has rewritten that. So it's
// only left to undo what's been typed since the field was last taken.
import browser
import widgets/shortcuts
import ../undoing

type Typing = idle | under_way | all_undone

// `on.undo` comes for a Ctrl+Z that has no typing to undo.
pub view TextBox(text: Str, on.enter: Text, on.undo, ...input) {
  var typing = Typing.idle

  task start_afresh {
    restart on text

    @typing = :idle
  }

  fn press(event: KeyEvent) {
    keys = shortcuts.keys_of(event) else return
    if keys == "mod+z" and @typing != :under_way {
      event.prevent_default()
      on.undo()
    } else if keys == "mod+shift+z" and @typing == :idle {
      event.prevent_default()
      undoing.redo()
    }
  }

  // The browser's Undo can also come from its menu, or from a key that's pressed somewhere else.
  fn guard(event: InputEvent) {
    if (event.input_type == "historyUndo" and @typing != :under_way)
        or (event.input_type == "historyRedo" and @typing == :idle) {
      event.prevent_default()
    }
  }

  fn follow(event: InputEvent?, typed: Str) {
    is_back = event?.input_type == "historyUndo" and typed == text
    @typing = if is_back { :all_undone } else { :under_way }
  }

  fn listen(box: HTMLInputElement) {
    box.on_beforeinput(event => guard(event))
    box.on_input(event => follow(event.as<InputEvent>(), box.value))
    box.on_blur(_ => @typing = :idle)

    // Unless it leaves the box, the browser undoes the typing on both sides of Enter as one step.
    box.on_keydown(key => if key.key == "Enter" and not key.is_composing {
      box.blur()
      box.focus()
    })
  }

  <input
    value={text}
    on.mount={listen(element)}
    on.keydown={press(event)}
    on.change={on.enter(value)}
    ...
  />
}
