import browser
import extra/sortable
import widgets/dialog

// Rows are dragged into a new order here, and nothing changes until that's accepted. `on.accept`
// gets the rows' old positions, in their new order.
pub view OrderDialog(
  title: Str,
  hint: Str,
  accept: Str,
  names: List<Text>,
  warning: Str = "",
  on.accept: List<Int>,
  on.close,
) {
  var order: List<Int> = List.filled_by(names.size, at => at)
  live rows = sortable.board([@order], at => at, at => names[at], on.move: make(value))

  fn make(move: sortable.Move<Int>) { move.apply(edit @order, at => at) }

  // A row that's still held is drawn in its new place, so that's where it belongs.
  fn put_down() {
    if @rows.planned is some(move) { make(move) }
  }

  // The list puts a held row back as the focus leaves it, so these have to hear of that first.
  task keep_held_row {
    window.on_focusout(_ => put_down(), capture: true)
    window.on_keydown(press => if press.key == "Tab" { put_down() }, capture: true)
  }

  <dialog.Dialog aria-label={title} on.close={on.close()}>
    <div class="stack">
      <h2>{title}</h2>
      <p class="hint">{hint}</p>
      if not warning.is_empty() { <p class="alert warning">{warning}</p> }
      <sortable.Column board={@rows} index={0} label={title} class="order">
        view row(at) { {names[at]} }
      </sortable.Column>
      <div class="row">
        <button class="end" on.click={on.close()}>"Cancel"</button>
        <button
          class="primary"
          on.click={
            put_down()
            on.accept(@order)
            on.close()
          }
        >
          {accept}
        </button>
      </div>
    </div>
  </dialog.Dialog>
}
