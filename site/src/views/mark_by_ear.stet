// A stopwatch for tapping along with the music.
import icons { Icon }
import widgets/dialog
import ../playhead
import ../rules/music { most_passages, most_phrases }
import ../rules/names
import ../rules/piece { WhichPiece }
import ../rules/soundtrack { Splice }
import ../rules/tapping { Taps }
import ../rules/units { clock, seconds }
import ../speaker
import ../store
import ./passage_edits { edit_passages }

type Step = ready | listening(since: MonotonicTime) | done

pub view MarkByEar(which: WhichPiece) {
  var is_open = false

  <button
    on.click={
      playhead.pause()
      @is_open = true
    }
  >
    <Icon name={icons.ear}/>"Mark by ear"
  </button>
  if @is_open {
    <TapDialog
      which={which}
      on.close={
        speaker.stop()
        @is_open = false
      }
    />
  }
}

fn ticks_since(start: MonotonicTime) -> Int { ((Clock.monotonic() - start).ms() + 50) / 100 }

view TapDialog(which: WhichPiece, on.close) {
  var step = Step.ready
  var taps = Taps()

  fn start() {
    @taps = Taps()
    @step = :listening(Clock.monotonic())
    if speaker.recordings.get(which) is some(recording) {
      speaker.play([], [Splice { which, at: 0, offset: 0, length: recording.length }], 0.0)
    }
  }

  fn finish(since: MonotonicTime) {
    @taps.end_passage(ticks_since(since))
    @step = :done
    speaker.stop()
  }

  fn use_marks() {
    marked = @taps.music() else return
    edit_passages(which, piece => piece.marked_afresh(marked))
    on.close()
  }

  // A click outside doesn't close it, since a tap may well miss its button.
  <dialog.AlertDialog aria-label="Mark by ear" on.close={on.close()}>
    <div class="stack">
      <h2>"Mark by ear"</h2>
      match @step {
        :ready => {
          <p class="hint">
            if speaker.recordings.has(which) {
              "Start plays your recording. "
            } else {
              "Play the piece once through, without repeats, and press Start on its first note. "
            }
            "Then tap as each phrase begins. A passage is a run of phrases that could be repeated or left out as a whole."
          </p>
          <button class="primary tap" autofocus on.click={start()}>"Start"</button>
        }
        :listening(since) => {
          <Stopwatch since={since}/>
          <div class="taps">
            <button
              class="primary tap"
              autofocus
              disabled={@taps.current.size == most_phrases - 1}
              on.click={@taps.end_phrase(ticks_since(since))}
            >
              "Next phrase"
            </button>
            <button
              class="tap"
              disabled={@taps.finished.size == most_passages - 1}
              on.click={@taps.end_passage(ticks_since(since))}
            >
              "Next passage"
            </button>
            <button class="tap" on.click={finish(since)}>"Last note"</button>
          </div>
        }
        :done => if @taps.music() is none {
          <p class="danger" role="alert">
            "Each phrase has to last from half a second to ten minutes."
          </p>
        } else {
          <p class="hint">
            "These will replace the passages that you have. Then name them, and say which may be repeated."
          </p>
        }
      }
      if @step != :ready {
        <Marks taps={@taps} first_number={names.passages_before(store.plan, which) + 1}/>
      }
      <div class="row">
        if @step != :ready {
          <button
            class="ghost"
            on.click={
              speaker.stop()
              @step = :ready
            }
          >
            "Start over"
          </button>
        }
        <button class="end" on.click={on.close()}>"Cancel"</button>
        if @step == :done {
          <button class="primary" autofocus disabled={@taps.music() is none} on.click={use_marks()}>
            "Use these marks"
          </button>
        }
      </div>
    </div>
  </dialog.AlertDialog>
}

view Stopwatch(since: MonotonicTime) {
  var elapsed = 0

  task count {
    loop {
      await sleep(100ms)
      @elapsed = ticks_since(since)
    }
  }

  <p class="stopwatch">{clock(@elapsed)}</p>
}

view Marks(taps: Taps, first_number: Int) {
  live passages = taps.finished + if taps.current.is_empty() { [] } else { [taps.current] }

  <ol class="marks" follow={taps.finished.size}>
    for at, phrases in @passages key at {
      <li>"Passage {first_number + at}: {phrases.map(seconds).join(", ")}"</li>
    }
  </ol>
}
