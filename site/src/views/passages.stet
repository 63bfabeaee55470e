// Each piece's passages, with a form for the one that's open.
import icons { Icon }
import widgets/dialog
import widgets/toasts
import ../rules/examples
import ../rules/music { Music, Passage, Plays, most_passages, most_phrases, most_plays }
import ../rules/names
import ../rules/phrase_list
import ../rules/piece { Piece, WhichPiece }
import ../rules/plan { longest_break }
import ../rules/planner { longest_lead_in }
import ../rules/units { seconds, times }
import ../speaker
import ../store
import ./begin_at { BeginAt }
import ./entry { EntryInput, entry }
import ./fields { AmountField, Note, TextField }
import ./mark_by_ear { MarkByEar }
import ./order_dialog { OrderDialog }
import ./passage_edits { edit_passages }
import ./recording { RecordingPicker }

// The marks describe the recording in their order, from its first note.
const recording_warning = "If you remove or move a passage, the later passages will no longer line up with the recording. To allow a cut, set “Play at least” to “can be left out” instead."

// The sheet finds its place in the track by adding up the passages in the list.
const sheet_warning = "This piece begins partway through. If you remove or move a passage, the sheet’s place in the track may no longer be right. Leave skipped passages in the list."

const list_refusal = "Enter up to {most_phrases} lengths, each from 0.5 to 600 seconds."

const comma_refusal = "In place of “7,5”, write “7.5” for one phrase, or “7, 5” for two."

// A piece, and one of its passages.
var open: (WhichPiece, Int)? = none

fn add_passage(which: WhichPiece) {
  edit_passages(which, piece => piece.with_new_passage())
  @open = store.wedding.piece(which).map(piece => (which, piece.music.size - 1))
  Window.focus("passage-name")
}

// What removing or moving one of a piece's passages could put out of line. It's empty if nothing.
fn warning_for(which: WhichPiece, piece: Piece) -> Text {
  var warnings = List<Text>()
  if piece.skipped > 0 { warnings.push(sheet_warning) }
  if speaker.recordings.has(which) { warnings.push(recording_warning) }
  warnings.join(" ")
}

action remove_passage(which: WhichPiece, at: Int) {
  skip if running

  asked_of = copy (store.wedding.piece(which) else return)
  warning = warning_for(which, asked_of)
  if not warning.is_empty() and at < asked_of.music.size - 1 {
    question = "Remove {names.passage_name(store.plan, which, at)}?"
    is_agreed =
      await dialog.confirm(question, detail: warning, accept: "Remove", is_destructive: true)
    if not is_agreed { return }

    // Undo or another tab may have changed the passages while the question was open.
    if store.wedding.piece(which)?.music != asked_of.music {
      toasts.show("The passages have changed, so none was removed.", kind: :warning)
      return
    }
  }

  @open = none
  edit_passages(which, piece => piece.without_passage(at))
}

pub view Passages() {
  <PieceEditor which={:first} name_label="The piece" lead_in_label="Music before anyone enters">
    "Mark which passages may be repeated or left out. The plan takes the shortest version that has time for everyone."
  </PieceEditor>
  <Switch
    label="Attendants enter as a phrase begins"
    is_on={store.wedding.entries == :on_phrases}
    on.set={store.change(it => it.entries = if value { :on_phrases } else { :counted })}
  />
  <Switch
    label="The last walker has their own music"
    is_on={store.wedding.own_music is not none}
    on.set={store.change(it => it.own_music = if value { examples.new_own_music() } else { none })}
  />
  if store.wedding.own_music is some(own) {
    <AmountField
      label="Break between the pieces"
      whose="the music"
      amount={own.break_length}
      unit={:seconds}
      least={0}
      most={longest_break}
      hint="Silence, once everyone ahead is in place."
      on.set={store.change(it => if edit it.own_music is some(changed) {
        changed.break_length = value
      })}
    />
    <PieceEditor which={:hers} name_label="Their piece" lead_in_label="Music before they enter">
      "The plan takes the shortest version that has time for {store.wedding.party.name(store.plan.walks.size - 1)}, who reaches the front on its last note."
    </PieceEditor>
  }
}

view PieceEditor(which: WhichPiece, name_label: Str, lead_in_label: Str, children: view()) {
  entered = store.wedding.piece(which) else return
  name = names.piece_name(store.wedding, which)

  <div class="piece-editor" role="group" aria-label={name}>
    <TextField
      label={name_label}
      text={entered.name}
      on.set={store.change_piece(which, it => it.name = value)}
    />
    <div class="row">
      <MarkByEar which={which}/><RecordingPicker which={which} marked={entered.written_length()}/>
    </div>
    <BeginAt which={which} whose={name} entered={entered}/>
    <p class="hint">children()</p>
    <ol class="entries" tabindex="-1">
      for at, passage in entered.music key at {
        <li>
          <Heading which={which} at={at} passage={passage} is_skipped={at < entered.skipped}/>
          if @open == (which, at) {
            <PassageForm
              which={which}
              at={at}
              name={names.passage_name(store.plan, which, at)}
              passage={passage}
              is_alone={entered.music.size == 1}
            />
          }
        </li>
      }
    </ol>
    <div class="row">
      <button disabled={entered.music.size == most_passages} on.click={add_passage(which)}>
        <Icon name={icons.plus}/>"Add a passage"
      </button>
      <Reorder which={which} piece={entered}/>
    </div>
    <AmountField
      label={lead_in_label}
      whose={name}
      amount={entered.lead_in}
      unit={:seconds}
      least={0}
      most={longest_lead_in}
      hint="Any leftover seconds are added to this."
      on.set={store.change_piece(which, it => it.lead_in = value)}
    />
  </div>
}

view Heading(which: WhichPiece, at: Int, passage: Passage, is_skipped: Bool) {
  if not store.plan.has(which) { return }

  count = store.plan.played(which).plays.get(at) else return
  name = names.passage_name(store.plan, which, at)

  <button
    class="plain entry-heading"
    aria-label="Edit {name}"
    aria-expanded={@open == (which, at)}
    on.click={@open = if @open == (which, at) { none } else { (which, at) }}
  >
    <span class="title">
      <b>{name}</b>
      <small>
        "{passage.phrases.size.with_noun("phrase", "phrases")}, {seconds(passage.length())} · {allowance(passage)}"
      </small>
    </span>
    <span class="badge" class.primary={count > 1} class.warning={count == 0 and not is_skipped}>
      if is_skipped { "skipped" } else if count == 0 { "left out" } else { "×{count}" }
    </span>
    <Icon name={icons.chevron_down}/>
  </button>
}

fn allowance(passage: Passage) -> Text {
  if passage.fewest == passage.most { return "always {times(passage.most)}" }
  if passage.most == 1 { "optional" } else { "{passage.fewest} to {passage.most} times" }
}

view PassageForm(which: WhichPiece, at: Int, name: Str, passage: Passage, is_alone: Bool) {
  // A list that can't be used stays in its field to be mended, since it may be a long one.
  live list = entry("Phrase lengths", name)
  live in_use = phrase_list.write(passage.phrases)

  task forget_refusal {
    restart on @in_use

    @list.withdraw()
  }

  fn update(changed: Passage) {
    edit_passages(which, piece => piece.with_passage(at, changed))
  }

  fn set_phrases(typed: Str) {
    reason = if phrase_list.has_unclear_comma(typed) { comma_refusal } else { list_refusal }
    phrases = phrase_list.read(typed) else return @list.refuse(typed, reason)
    @list.clear()
    update(Passage { ..passage, phrases })
  }

  <div class="entry-form">
    <div class="whole">
      <TextField
        id="passage-name"
        label="Name"
        text={passage.name}
        on.set={update(Passage { ..passage, name: value })}
      />
    </div>
    <label class="whole">
      "Phrase lengths"
      <EntryInput
        entry={@list}
        aria-label="Phrase lengths"
        text={@list.refused?.typed else @in_use}
        on.enter={set_phrases(value)}
      />
      <Note
        hint="In seconds, such as 8, 8, 6.5"
        refusal="Not used yet. {@list.refused?.reason else ""}"
        room_for={[list_refusal, comma_refusal].map(reason => "Not used yet. {reason}")}
        is_refused={@list.refused is not none}
      />
    </label>
    <PlaysField
      label="Play at least"
      count={passage.fewest}
      least={0}
      on.set={update(Passage { ..passage, fewest: value, most: max(passage.most, value) })}
    />
    <PlaysField
      label="Play at most"
      count={passage.most}
      least={1}
      on.set={update(Passage { ..passage, most: value, fewest: min(passage.fewest, value) })}
    />
    if not is_alone {
      <button class="ghost small remove" on.click={remove_passage(which, at)}>
        <Icon name={icons.trash_2}/>"Remove this passage"
      </button>
    }
  </div>
}

view PlaysField(label: Str, count: Plays, least: Int, on.set: Plays) {
  <label>
    {label}
    <select value={count} on.change={on.set(value)}>
      for choice in least..=most_plays {
        <option value={choice}>
          if choice == 0 { "can be left out" } else { {times(choice)} }
        </option>
      }
    </select>
  </label>
}

view Reorder(which: WhichPiece, piece: Piece) {
  var is_open = false

  <button class="ghost" disabled={piece.music.size == 1} on.click={@is_open = true}>
    <Icon name={icons.arrow_up_down}/>"Reorder"
  </button>
  if @is_open {
    labels = List.filled_by(piece.music.size, at => names.passage_name(store.plan, which, at))
    <OrderDialog
      key={labels}
      title="The passages"
      hint="Drag them into the order in which they’re written."
      warning={warning_for(which, piece)}
      accept="Keep this order"
      names={labels}
      on.accept={
        @open = none
        edit_passages(which, it => it.reordered(value))
      }
      on.close={@is_open = false}
    />
  }
}

view Switch(label: Str, is_on: Bool, on.set: Bool) {
  <label>
    <input type="checkbox" role="switch" checked={is_on} on.change={on.set(checked)}/>{label}
  </label>
}
