// All that's entered for one piece.
import ../rules/names
import ../rules/piece { WhichPiece }
import ../rules/planner { longest_lead_in }
import ../store
import ./begin_at { BeginAt }
import ./fields { AmountField, TextField }
import ./mark_by_ear { MarkByEar }
import ./passages { PassageList }
import ./recording { RecordingPicker }

pub view PieceEditor(which: WhichPiece, name_label: Str, lead_in_label: Str, children: view()) {
  piece = store.wedding.piece(which) else return
  name = names.piece_name(store.wedding, which)

  <div class="piece-editor" role="group" aria-label={name}>
    <TextField
      label={name_label}
      text={piece.name}
      on.set={store.change_piece(which, it => it.name = value)}
    />
    <div class="row">
      <MarkByEar which={which}/><RecordingPicker which={which} marked={piece.written_length()}/>
    </div>
    <BeginAt which={which} whose={name} piece={piece}/>
    <p class="hint">children()</p>
    <PassageList which={which} piece={piece}/>
    <AmountField
      label={lead_in_label}
      whose={name}
      amount={piece.lead_in}
      unit={:seconds}
      least={0}
      most={longest_lead_in}
      hint="Any leftover seconds are added to this."
      on.set={store.change_piece(which, it => it.lead_in = value)}
    />
  </div>
}
