// The moment of the procession that's on show, and playing it through.
import ./rules/piece { WhichPiece }
import ./rules/scene
import ./rules/soundtrack
import ./speaker
import ./store

// This is none until someone scrubs or plays.
var chosen: F64? = none

pub var is_playing = false
pub var speed = 1
pub var is_muted = false

pub live span = scene.span_of(store.plan)
pub live now = (@chosen else @best_view).clamp(F64(@span.from), F64(@span.to))
pub live tick = @now.floor().to_int_clamped()

// The page opens with the last walker well on her way, which is more to look at than an empty
// aisle.
live best_view = F64((store.plan.starts.last() else 0) + 100)

pub fn go_to(time: Int) {
  @is_playing = false
  @chosen = F64(time)
}

pub fn pause() { @is_playing = false }

pub fn play_or_pause() {
  if not @is_playing and (@chosen is none or @tick >= @span.to) { @chosen = F64(@span.from) }
  @is_playing = not @is_playing
}

pub fn toggle_sound() { @is_muted = not @is_muted }

pub fn change_speed() {
  @speed = if @speed == 4 { 1 } else { @speed * 2 }
}

// A hidden tab gets no frames, but a long gap still counts in full, since music wouldn't wait.
task play {
  run while @is_playing

  var last_frame = await Window.next_frame()
  while @tick < @span.to {
    frame = await Window.next_frame()
    @chosen = @now + (frame - last_frame) / 100.0 * F64(@speed)
    last_frame = frame
  }

  @is_playing = false
}

// A recording is only played at its own speed. The bells are heard either way.
task accompany {
  restart on @is_playing,
    @is_muted,
    @speed,
    store.plan,
    speaker.recordings.map((which, recording) => (which, recording.name))

  if not @is_playing or @is_muted { return speaker.stop() }
  recorded: List<WhichPiece> = if @speed == 1 { speaker.recordings.keys() } else { [] }
  (chimes, splices) = soundtrack.sounds(store.plan, recorded, @tick)
  speaker.play(chimes, splices, @now, speed: @speed)
}
