// The page's sound, and the recordings that someone has chosen. A recording never leaves the tab.
import browser
import ./rules/piece { WhichPiece }
import ./rules/soundtrack { Chime, Splice }
import ./rules/walk { ticks_per_second }

// This is a share of the loudest sound that a file can hold.
const softest_note = 0.01
const samples_at_once = 441_000

// `silence` is the seconds before its first note, and `length` is the ticks from there to its end.
pub data Recording { name: Text, sound: AudioBuffer, silence: F64, length: Int }

pub fn Recording.first_note(self) -> Int { ticks_in(@silence) }

fn ticks_in(seconds: F64) -> Int { (seconds * F64(ticks_per_second)).round().to_int_clamped() }

fn seconds_in(ticks: F64) -> F64 { ticks / F64(ticks_per_second) }

pub var recordings = Map<WhichPiece, Recording>()

// A browser allows sound only after a click or a key press, so this is made when it's first needed.
var audio: AudioContext? = none

// Everything that has been scheduled plays through this, so unplugging it stops them all.
var output: GainNode? = none

fn context() -> AudioContext? {
  if @audio is none and window.supports("AudioContext") { @audio = AudioContext() }
  @audio
}

// Returns false if the browser can't play the file.
pub fn load(which: WhichPiece, file: File) -> Bool {
  decoder = OfflineAudioContext(2, 1, 44_100)
  sound = await decoder.decode_audio_data(await file.array_buffer()) catch _ { return false }
  silence = leading_silence(sound)
  length = ticks_in(sound.duration - silence)
  @recordings[which] = Recording { name: Files.name(file), sound, silence, length }
  true
}

// The seconds until any channel is loud enough to be a note, or 0 if none ever is. It reads ten
// seconds at a time, since a whole song is a lot to copy.
fn leading_silence(sound: AudioBuffer) -> F64 {
  for from in 0..sound.length by samples_at_once {
    var first_sounds = List<Int>()
    for channel in 0..sound.number_of_channels {
      samples = Float32Array(samples_at_once)
      sound.copy_from_channel(samples, channel, from)
      if samples.list().find_where(sample => F64(sample).abs() > softest_note) is some(at) {
        first_sounds.push(from + at)
      }
    }

    if first_sounds.min() is some(first) { return F64(first) / sound.sample_rate }
  }

  0.0
}

pub fn forget_recording(which: WhichPiece) { _ = @recordings.swap_remove(which) }

pub fn forget_recordings() { @recordings = Map() }

pub fn stop() {
  if @output.take() is some(plugged_in) { plugged_in.disconnect() }
}

// Replaces whatever is playing. `now` is the time on the music's clock, in ticks.
pub fn play(chimes: [Chime], splices: [Splice], now: F64, speed: Int = 1) {
  stop()
  player = context() else return
  out = GainNode(player)
  out.connect(player.destination)
  @output = out
  began = player.current_time
  for chime in chimes {
    ring(player, out, chime, began + seconds_until(chime.at, now, speed))
  }

  for splice in splices {
    source = @recordings.get(splice.which) else panic("only a piece with a recording is spliced")
    stretch = AudioBufferSourceNode(player, buffer: source.sound)
    stretch.connect(out)
    at = began + seconds_until(splice.at, now, speed)
    stretch.start(
      at,
      source.silence + seconds_in(F64(splice.offset)),
      seconds_in(F64(splice.length)),
    )
  }
}

fn seconds_until(tick: Int, now: F64, speed: Int) -> F64 {
  seconds_in(max(F64(tick) - now, 0.0)) / F64(speed)
}

fn ring(player: AudioContext, out: GainNode, chime: Chime, at: F64) {
  end = at + seconds_in(F64(chime.length))
  tone = OscillatorNode(player, frequency: chime.hertz, type: :triangle)
  volume = GainNode(player, gain: 0.0)
  volume.gain.set_value_at_time(0.0, at)
  volume.gain.linear_ramp_to_value_at_time(0.15, at + 0.01)
  volume.gain.exponential_ramp_to_value_at_time(0.001, end)
  tone.connect(volume)
  volume.connect(out)
  tone.start(at)
  tone.stop(end)
}
