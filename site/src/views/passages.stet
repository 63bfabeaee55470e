// The list of a piece's passages. One of them at a time, in either piece, opens into a form.
import icons { Icon }
import ../rules/music { Passage, most_passages }
import ../rules/names
import ../rules/piece { Piece, WhichPiece }
import ../rules/units { seconds, times }
import ../store
import ./order_dialog { OrderDialog }
import ./passage_edits { edit_passages }
import ./passage_form { PassageForm }
import ./passage_warnings { may_remove, warning_for }

// A piece, and one of its passages.
var open: (WhichPiece, Int)? = none

fn add_passage(which: WhichPiece) {
  edit_passages(which, piece => piece.with_new_passage())
  @open = store.wedding.piece(which).map(piece => (which, piece.music.size - 1))
  Window.focus("passage-name")
}

action remove_passage(which: WhichPiece, at: Int) {
  skip if running

  if not await may_remove(which, at) { return }
  @open = none
  edit_passages(which, piece => piece.without_passage(at))
}

pub view PassageList(which: WhichPiece, piece: Piece) {
  <ol class="items" tabindex="-1">
    for at, passage in piece.music key at {
      <li>
        <Heading which={which} at={at} passage={passage} is_skipped={at < piece.skipped}/>
        if @open == (which, at) {
          <PassageForm
            which={which}
            at={at}
            name={names.passage_name(store.plan, which, at)}
            passage={passage}
            is_alone={piece.music.size == 1}
            on.remove={remove_passage(which, at)}
          />
        }
      </li>
    }
  </ol>
  <div class="row">
    <button disabled={piece.music.size == most_passages} on.click={add_passage(which)}>
      <Icon name={icons.plus}/>"Add a passage"
    </button>
    <Reorder which={which} piece={piece}/>
  </div>
}

view Heading(which: WhichPiece, at: Int, passage: Passage, is_skipped: Bool) {
  if not store.plan.has(which) { return }

  count = store.plan.played(which).plays.get(at) else return
  name = names.passage_name(store.plan, which, at)

  <button
    class="plain item-heading"
    aria-label="Edit {name}"
    aria-expanded={@open == (which, at)}
    on.click={@open = if @open == (which, at) { none } else { (which, at) }}
  >
    <span class="title">
      <b>{name}</b>
      <small>
        "{passage.phrases.size.with_noun("phrase", "phrases")}, {seconds(passage.length())} · {allowance(passage)}"
      </small>
    </span>
    <span class="badge" class.primary={count > 1} class.warning={count == 0 and not is_skipped}>
      if is_skipped { "skipped" } else if count == 0 { "left out" } else { "×{count}" }
    </span>
    <Icon name={icons.chevron_down}/>
  </button>
}

fn allowance(passage: Passage) -> Text {
  if passage.fewest == passage.most { return "always {times(passage.most)}" }
  if passage.most == 1 { "optional" } else { "{passage.fewest} to {passage.most} times" }
}

view Reorder(which: WhichPiece, piece: Piece) {
  var is_open = false

  <button class="ghost" disabled={piece.music.size == 1} on.click={@is_open = true}>
    <Icon name={icons.arrow_up_down}/>"Reorder"
  </button>
  if @is_open {
    labels = List.filled_by(piece.music.size, at => names.passage_name(store.plan, which, at))
    <OrderDialog
      key={labels}
      title="The passages"
      hint="Drag them into the order in which they’re written."
      warning={warning_for(which, piece)}
      accept="Keep this order"
      names={labels}
      on.accept={
        @open = none
        edit_passages(which, it => it.reordered(value))
      }
      on.close={@is_open = false}
    />
  }
}
