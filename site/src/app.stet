import icons { Icon }
import ./store
import ./views/floor { Floor }
import ./views/verdict { Verdict }

view Page() {
  <div class="app">
    <header class="masthead">
      <h1><Icon name={icons.flower}/>"Down the Aisle"</h1>
    </header>
    <main class="stage">
      <Verdict/>
      <Floor now={F64(store.plan.starts[store.plan.starts.size - 1] + 100)}/>
    </main>
  </div>
}
