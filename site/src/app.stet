import widgets/tabs
import widgets/toasts
import widgets/tooltips
import ./playhead
import ./store
import ./views/floor { Floor }
import ./views/masthead { Masthead }
import ./views/passages { Passages }
import ./views/people { People }
import ./views/timeline { Timeline }
import ./views/transport { Transport }
import ./views/verdict { Verdict }

table Editor | label: Str {
  people     | "People"
  music      | "Music"
}

var editor = Editor.people

view Page() {
  <div class="app">
    <Masthead/>
    <Workspace/>
    <toasts.ToastList/>
    <tooltips.Tooltips/>
  </div>
}

view Workspace() {
  <main class="workspace">
    <div class="stage">
      if store.is_unreadable {
        <p class="alert danger" role="alert">
          "The plan that was saved here couldn’t be read, so this is the example."
        </p>
      }
      <Verdict/>
      <Floor now={playhead.now}/>
      <section class="rehearsal" aria-label="Timeline">
        <Transport/>
        <Timeline/>
      </section>
    </div>
    <Sidebar/>
  </main>
}

view Sidebar() {
  <div class="sidebar">
    <tabs.Tabs
      id="editors"
      aria-label="What to edit"
      items={Editor.all}
      selected={@editor}
      on.select={@editor = value}
    >
      view label(tab) { {tab.label} }
    </tabs.Tabs>
    <tabs.Panel id="editors" class="editor">
      match @editor {
        :people => <People/>
        :music => <Passages/>
      }
    </tabs.Panel>
  </div>
}
