// Choosing a recording, so as to hear the repeats and cuts in the rehearsal.
import icons { Icon }
import uploads
import widgets/toasts
import ../rules/piece { WhichPiece }
import ../rules/units { clock }
import ../speaker

action choose(which: WhichPiece, file: File) {
  restart if running

  if not await speaker.load(which, file) {
    toasts.show("That file couldn’t be played as sound.", kind: :error)
  }
}

// `marked` is how long the piece is, going by its marks.
pub view RecordingPicker(which: WhichPiece, marked: Int) {
  if speaker.recordings.get(which) is some(recording) {
    <p class="hint recording">
      <b>{recording.name}</b>
      " lasts {clock(recording.length)}, and your marks cover {clock(marked)} from its first note. The first note is {clock(recording.first_note())} into the file. Play the rehearsal to hear it with the repeats and cuts. It’s kept until you close or reload the page. "
      <button class="link" on.click={speaker.forget_recording(which)}>
        "Remove the recording"
      </button>
    </p>
  } else {
    <uploads.FileButton
      accept="audio/*"
      multiple={false}
      disabled={choose.running}
      on.files={for file in value { choose(which, file) }}
    >
      <Icon name={icons.file_music}/>"Use a recording"
    </uploads.FileButton>
  }
}
