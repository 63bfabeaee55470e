import extra/sortable { Sortable }
import widgets/dialog

// Rows are dragged into a new order here, and nothing changes until that's accepted. `on.accept`
// gets the rows' old positions, in their new order.
pub view OrderDialog(
  title: Str,
  hint: Str,
  accept: Str,
  names: List<Text>,
  warning: Str = "",
  on.accept: List<Int>,
  on.close,
) {
  var order: List<Int> = List.filled_by(names.size, at => at)

  <dialog.Dialog aria-label={title} on.close={on.close()}>
    <div class="stack">
      <h2>{title}</h2>
      <p class="hint">{hint}</p>
      if not warning.is_empty() { <p class="alert warning">{warning}</p> }
      <Sortable
        items={@order}
        id={at => at}
        name={at => names[at]}
        label={title}
        class="order"
        on.move={value.apply(edit @order, at => at)}
      >
        view row(at) { {names[at]} }
      </Sortable>
      <div class="row">
        <button class="end" on.click={on.close()}>"Cancel"</button>
        <button
          class="primary"
          on.click={
            on.accept(@order)
            on.close()
          }
        >
          {accept}
        </button>
      </div>
    </div>
  </dialog.Dialog>
}
