// The form for the passage that's open.
import icons { Icon }
import ../rules/music { Passage, Phrases, Plays, most_plays }
import ../rules/phrase_list
import ../rules/piece { WhichPiece }
import ../rules/units { times }
import ./fields { CheckedField, TextField }
import ./passage_edits { edit_passages }
import ./refusal { Reason }

fn read_phrases(typed: Str) -> Phrases {
  phrase_list.read(typed) catch refusal { fail Reason { words: refusal.reason() } }
}

pub view PassageForm(
  which: WhichPiece,
  at: Int,
  name: Str,
  passage: Passage,
  is_alone: Bool,
  on.remove,
) {
  fn update(changed: Passage) {
    edit_passages(which, piece => piece.with_passage(at, changed))
  }

  <div class="item-form">
    <div class="whole">
      <TextField
        id="passage-name"
        label="Name"
        text={passage.name}
        on.set={update(Passage { ..passage, name: value })}
      />
    </div>
    <div class="whole">
      // A list that can't be used stays in its field to be mended, since it may be a long one.
      <CheckedField
        label="Phrase lengths"
        whose={name}
        in_use={passage.phrases}
        text={phrase_list.write(passage.phrases)}
        read={read_phrases}
        reasons={phrase_list.Refusal.all.map(refusal => refusal.reason())}
        hint="In seconds, such as 8, 8, 6.5"
        keeps_refused
        on.set={update(Passage { ..passage, phrases: value })}
      />
    </div>
    <PlaysField
      label="Play at least"
      count={passage.fewest}
      least={0}
      on.set={update(Passage { ..passage, fewest: value, most: max(passage.most, value) })}
    />
    <PlaysField
      label="Play at most"
      count={passage.most}
      least={1}
      on.set={update(Passage { ..passage, most: value, fewest: min(passage.fewest, value) })}
    />
    if not is_alone {
      <button class="ghost small remove" on.click={on.remove()}>
        <Icon name={icons.trash_2}/>"Remove this passage"
      </button>
    }
  </div>
}

view PlaysField(label: Str, count: Plays, least: Int, on.set: Plays) {
  <label>
    {label}
    <select value={count} on.change={on.set(value)}>
      for choice in least..=most_plays {
        <option value={choice}>
          if choice == 0 { "can be left out" } else { {times(choice)} }
        </option>
      }
    </select>
  </label>
}
