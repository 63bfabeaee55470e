import widgets/tabs
import widgets/toasts
import widgets/tooltips
import ./playhead
import ./store
import ./views/drawing_board { DrawingBoard }
import ./views/floor { Floor }
import ./views/masthead { Masthead }
import ./views/measurements { Measurements }
import ./views/passages { Passages }
import ./views/people { People }
import ./views/timeline { Timeline }
import ./views/transport { Transport }
import ./views/verdict { Verdict }

table Editor | label: Str {
  people     | "People"
  music      | "Music"
  aisle      | "Aisle"
}

var editor = Editor.people

// The aisle's editor takes the rehearsal's place.
fn open_editor(chosen: Editor) {
  @editor = chosen
  if chosen == :aisle { playhead.pause() }
}

view Page() {
  <div class="app">
    <Masthead/>
    <Workspace/>
    <toasts.ToastList/>
    <tooltips.Tooltips/>
  </div>
}

view Workspace() {
  <main class="workspace">
    <div class="stage">
      if store.is_unreadable {
        <p class="alert danger" role="alert">
          "The plan that was saved here couldn’t be read, so this is the example."
        </p>
      }
      <Verdict/>
      if @editor == :aisle { <DrawingBoard/> } else { <Rehearsal/> }
    </div>
    <Sidebar/>
  </main>
}

view Rehearsal() {
  <Floor now={playhead.now}/>
  <section class="rehearsal" aria-label="Timeline">
    <Transport/>
    <Timeline/>
  </section>
}

view Sidebar() {
  <div class="sidebar">
    <tabs.Tabs
      id="editors"
      aria-label="What to edit"
      items={Editor.all}
      selected={@editor}
      on.select={open_editor(value)}
    >
      view label(tab) { {tab.label} }
    </tabs.Tabs>
    <tabs.Panel id="editors" class="editor">
      match @editor {
        :people => <People/>
        :music => <Passages/>
        :aisle => <Measurements/>
      }
    </tabs.Panel>
  </div>
}
