// The form for the passage that's open.
import icons { Icon }
import ../rules/music { Passage, Plays, most_phrases, most_plays }
import ../rules/phrase_list
import ../rules/piece { WhichPiece }
import ../rules/units { times }
import ./entry { EntryInput, entry }
import ./fields { Note, TextField }
import ./passage_edits { edit_passages }

const list_refusal = "Enter up to {most_phrases} lengths, each from 0.5 to 600 seconds."

const comma_refusal = "In place of “7,5”, write “7.5” for one phrase, or “7, 5” for two."

pub view PassageForm(
  which: WhichPiece,
  at: Int,
  name: Str,
  passage: Passage,
  is_alone: Bool,
  on.remove,
) {
  // A list that can't be used stays in its field to be mended, since it may be a long one.
  live list = entry("Phrase lengths", name)
  live in_use = phrase_list.write(passage.phrases)

  task forget_refusal {
    restart on @in_use

    @list.withdraw()
  }

  fn update(changed: Passage) {
    edit_passages(which, piece => piece.with_passage(at, changed))
  }

  fn set_phrases(typed: Str) {
    reason = if phrase_list.has_unclear_comma(typed) { comma_refusal } else { list_refusal }
    phrases = phrase_list.read(typed) else return @list.refuse(typed, reason)
    @list.clear()
    update(Passage { ..passage, phrases })
  }

  <div class="entry-form">
    <div class="whole">
      <TextField
        id="passage-name"
        label="Name"
        text={passage.name}
        on.set={update(Passage { ..passage, name: value })}
      />
    </div>
    <label class="whole">
      "Phrase lengths"
      <EntryInput
        entry={@list}
        aria-label="Phrase lengths"
        text={@list.refused?.typed else @in_use}
        on.enter={set_phrases(value)}
      />
      <Note
        hint="In seconds, such as 8, 8, 6.5"
        refusal="Not used yet. {@list.refused?.reason else ""}"
        room_for={[list_refusal, comma_refusal].map(reason => "Not used yet. {reason}")}
        is_refused={@list.refused is not none}
      />
    </label>
    <PlaysField
      label="Play at least"
      count={passage.fewest}
      least={0}
      on.set={update(Passage { ..passage, fewest: value, most: max(passage.most, value) })}
    />
    <PlaysField
      label="Play at most"
      count={passage.most}
      least={1}
      on.set={update(Passage { ..passage, most: value, fewest: min(passage.fewest, value) })}
    />
    if not is_alone {
      <button class="ghost small remove" on.click={on.remove()}>
        <Icon name={icons.trash_2}/>"Remove this passage"
      </button>
    }
  </div>
}

view PlaysField(label: Str, count: Plays, least: Int, on.set: Plays) {
  <label>
    {label}
    <select value={count} on.change={on.set(value)}>
      for choice in least..=most_plays {
        <option value={choice}>
          if choice == 0 { "can be left out" } else { {times(choice)} }
        </option>
      }
    </select>
  </label>
}
