// The first piece, and the break and her piece if the last walker has her own.
import ../rules/examples
import ../rules/plan { longest_break }
import ../store
import ./fields { AmountField }
import ./piece_editor { PieceEditor }

pub view MusicTab() {
  <PieceEditor which={:first} name_label="The piece" lead_in_label="Music before anyone enters">
    "Mark which passages may be repeated or left out. The plan takes the shortest version that has time for everyone."
  </PieceEditor>
  <Switch
    label="Attendants enter as a phrase begins"
    is_on={store.wedding.entries == :on_phrases}
    on.set={store.change(it => it.entries = if value { :on_phrases } else { :counted })}
  />
  <Switch
    label="The last walker has their own music"
    is_on={store.wedding.own_music is not none}
    on.set={store.change(it => it.own_music = if value { examples.new_own_music() } else { none })}
  />
  if store.wedding.own_music is some(own) {
    <AmountField
      label="Break between the pieces"
      whose="the music"
      amount={own.break_length}
      unit={:seconds}
      least={0}
      most={longest_break}
      hint="Silence, once everyone ahead is in place."
      on.set={store.change(it => if edit it.own_music is some(changed) {
        changed.break_length = value
      })}
    />
    <PieceEditor which={:hers} name_label="Their piece" lead_in_label="Music before they enter">
      "The plan takes the shortest version that has time for {store.wedding.party.name(store.plan.walks.size - 1)}, who reaches the front on its last note."
    </PieceEditor>
  }
}

view Switch(label: Str, is_on: Bool, on.set: Bool) {
  <label>
    <input type="checkbox" role="switch" checked={is_on} on.change={on.set(checked)}/>{label}
  </label>
}
