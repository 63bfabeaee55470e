import icons { Icon }
import ../playhead
import ../rules/names
import ../rules/units { clock }
import ../store
import ./timeline { Legend }

pub view Transport() {
  <div class="transport">
    <button class="primary play" on.click={playhead.play_or_pause()}>
      if playhead.is_playing {
        <Icon name={icons.pause}/>"Pause"
      } else {
        <Icon name={icons.play}/>"Play"
      }
    </button>
    <button
      class="ghost icon"
      aria-label="Back to the start"
      on.click={playhead.go_to(playhead.span.from)}
    >
      <Icon name={icons.skip_back}/>
    </button>
    <button
      class="ghost small"
      aria-label="Speed: {playhead.speed}×"
      on.click={playhead.change_speed()}
    >
      "{playhead.speed}×"
    </button>
    <button
      class="ghost icon"
      aria-label="Sound"
      aria-pressed={not playhead.is_muted}
      data-tip="A bell for each entry, and the music"
      on.click={playhead.toggle_sound()}
    >
      <Icon name={if playhead.is_muted { icons.volume_x } else { icons.volume_2 }}/>
    </button>
    <span class="clock" role="timer">{clock(playhead.tick)}</span>
    <span class="sounding">{names.sounding(store.wedding, store.plan, playhead.tick)}</span>
    <Legend/>
  </div>
}
