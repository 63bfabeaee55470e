import browser
import icons { Icon }
import widgets/dialog
import widgets/shortcuts
import widgets/tabs
import widgets/toasts
import widgets/tooltips
import ./playhead
import ./rules/examples
import ./rules/party { Party }
import ./sketch
import ./store
import ./undoing
import ./views/cue_sheets { CueSheets }
import ./views/drawing_board { DrawingBoard }
import ./views/fields { TextField }
import ./views/floor { Floor }
import ./views/masthead { Masthead }
import ./views/measurements { Measurements }
import ./views/music_tab { MusicTab }
import ./views/people { ChangeOrder, People }
import ./views/timeline { Timeline }
import ./views/transport { Transport }
import ./views/verdict { Verdict }

// No control but "Change the order" reorders the party, or builds another to take its place.
claim never uses Party.agree_order except [ChangeOrder]
claim never uses Party.new except [examples.example, examples.blank]

table Editor | label: Str {
  people     | "People"
  music      | "Music"
  aisle      | "Aisle"
}

type Action = undo | redo

const commands = [
  shortcuts.Command { id: Action.undo, label: "Undo", keys: "mod+z" },
  shortcuts.Command { id: Action.redo, label: "Redo", keys: "mod+shift+z" },
]

var listener = shortcuts.Listener()
var editor = Editor.people
var is_showing_cues = false

// The aisle's editor takes the rehearsal's place.
fn open_editor(chosen: Editor) {
  @editor = chosen
  if chosen == :aisle { playhead.pause() } else { sketch.close() }
}

fn press(event: KeyEvent) {
  command = @listener.press(event, commands) else return
  match command {
    :undo => undoing.undo()
    :redo => undoing.redo()
  }
}

// A field is taken when it's left, and someone can reload, close or print without leaving it.
task take_unfinished_typing {
  window.on_beforeunload(_ => leave_field())
  window.on_beforeprint(_ => leave_field())
}

fn leave_field() { document.active_element?.as<HTMLInputElement>()?.blur() }

view Page() {
  // The cue sheets are always drawn, so that they're what is printed from either screen.
  <div class="app" class.showing-cues={@is_showing_cues} on.keydown={press(event)}>
    <Masthead><ScreenButtons/></Masthead>
    if not @is_showing_cues { <Workspace/> }
    <Printout/>
    <dialog.ConfirmDialog/>
    <toasts.ToastList/>
    <tooltips.Tooltips/>
  </div>
}

view ScreenButtons() {
  <button
    class.primary={not @is_showing_cues}
    on.click={
      playhead.pause()
      sketch.close()
      @is_showing_cues = not @is_showing_cues
    }
  >
    if @is_showing_cues {
      <Icon name={icons.arrow_left}/>"Back"
    } else {
      <span class="wide-only"><Icon name={icons.scroll_text}/></span>"Cue sheets"
    }
  </button>
}

view Printout() {
  <div class="printout" role="main">
    if @is_showing_cues {
      <div class="print-bar">
        <TextField
          label="Whose wedding"
          text={store.wedding.title}
          on.set={store.change(it => it.title = value)}
        />
        <button class="primary" on.click={Window.print()}>
          <Icon name={icons.printer}/>"Print both sheets"
        </button>
      </div>
    }
    <CueSheets/>
  </div>
}

view Workspace() {
  <main class="workspace">
    <div class="stage">
      if store.is_unreadable {
        <p class="alert danger" role="alert">
          "The plan that was saved here couldn’t be read, so this is the example."
        </p>
      }
      <Verdict/>
      if @editor == :aisle { <DrawingBoard/> } else { <Rehearsal/> }
    </div>
    <Sidebar/>
  </main>
}

view Rehearsal() {
  <Floor now={playhead.now}/>
  <section class="rehearsal" aria-label="Timeline">
    <Transport/>
    <Timeline/>
  </section>
}

view Sidebar() {
  <div class="sidebar">
    <tabs.Tabs
      id="editors"
      aria-label="What to edit"
      items={Editor.all}
      selected={@editor}
      on.select={open_editor(value)}
    >
      view label(tab) { {tab.label} }
    </tabs.Tabs>
    <tabs.Panel id="editors" class="editor">
      match @editor {
        :people => <People/>
        :music => <MusicTab/>
        :aisle => <Measurements/>
      }
    </tabs.Panel>
  </div>
}
