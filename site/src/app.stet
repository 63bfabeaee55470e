import widgets/tooltips
import ./playhead
import ./store
import ./views/floor { Floor }
import ./views/masthead { Masthead }
import ./views/people { People }
import ./views/timeline { Timeline }
import ./views/transport { Transport }
import ./views/verdict { Verdict }

view Page() {
  <div class="app">
    <Masthead/>
    <Workspace/>
    <tooltips.Tooltips/>
  </div>
}

view Workspace() {
  <main class="workspace">
    <div class="stage">
      if store.is_unreadable {
        <p class="alert danger" role="alert">
          "The plan that was saved here couldn’t be read, so this is the example."
        </p>
      }
      <Verdict/>
      <Floor now={playhead.now}/>
      <section class="rehearsal" aria-label="Timeline">
        <Transport/>
        <Timeline/>
      </section>
    </div>
    <div class="sidebar">
      <div class="editor"><People/></div>
    </div>
  </main>
}
