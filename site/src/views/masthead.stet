import icons { Icon }
import ../rules/examples
import ../store
import ../undoing
import ./plan_menu { PlanMenu }

pub view Masthead(children: view()) {
  <header class="masthead">
    <h1><Icon name={icons.flower}/>"Down the Aisle"</h1>
    <p class="subtitle">
      if store.wedding == examples.example() {
        "Time a procession to its music. This is an example, so change anything."
      } else {
        {store.wedding.title}
      }
    </p>
    <button
      class="ghost icon"
      aria-label="Undo"
      data-tip="Undo"
      disabled={not undoing.can_undo}
      on.click={undoing.undo()}
    >
      <Icon name={icons.undo_2}/>
    </button>
    <button
      class="ghost icon"
      aria-label="Redo"
      data-tip="Redo"
      disabled={not undoing.can_redo}
      on.click={undoing.redo()}
    >
      <Icon name={icons.redo_2}/>
    </button>
    <PlanMenu/>
    children()
  </header>
}
