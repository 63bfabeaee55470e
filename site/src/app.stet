import icons { Icon }
import ./playhead
import ./views/floor { Floor }
import ./views/timeline { Timeline }
import ./views/transport { Transport }
import ./views/verdict { Verdict }

view Page() {
  <div class="app">
    <header class="masthead">
      <h1><Icon name={icons.flower}/>"Down the Aisle"</h1>
    </header>
    <main class="stage">
      <Verdict/>
      <Floor now={playhead.now}/>
      <section class="rehearsal" aria-label="Timeline">
        <Transport/>
        <Timeline/>
      </section>
    </main>
  </div>
}
