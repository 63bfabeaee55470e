// Reading "Begin at". That's always at a passage, so each answer here is how many are skipped.
import ./music { Music, written_start }
import ./units { clock, read_clock }

// `next` is none in the last passage.
pub type Refusal =
  | not_a_time
  | past_the_end(ending: Int)
  | partway(time: Int, start: Int, next: Int?)

pub fn Refusal.reason(self) -> Text {
  match self {
    :not_a_time => "Enter a time from 0:00 on, such as 2:32 or 152."
    :past_the_end(ending) => "The piece ends at {clock(ending)}. Enter an earlier time."
    :partway(time, start, next) => {
      choices = if next is some(later) { "{clock(start)} or {clock(later)}" } else { clock(start) }
      "{clock(time)} is partway through a passage, and only whole ones are played. Try {choices}."
    }
  }
}

// Music is only shortened by whole passages, so a time that's partway through one is refused.
pub fn at_time(passages: Music, time: Int) -> Size {
  require time >= 0
  claim if succeeds {
    result < passages.size and written_start(passages, result) == time
  }

  claim succeeds == any at in 0..passages.size { written_start(passages, at) == time }

  for at in 0..passages.size {
    (start, end) = (written_start(passages, at), written_start(passages, at + 1))
    if time == start { return at }
    if time < end {
      fail Refusal.partway(time, start, if at + 1 < passages.size { end } else { none })
    }
  }

  fail Refusal.past_the_end(written_start(passages, passages.size))
}

pub fn read(passages: Music, typed: Str) -> Size {
  if typed.is_blank() { return 0 }
  at_time(passages, read_clock(typed) else fail Refusal.not_a_time)
}
