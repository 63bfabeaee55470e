// Where a piece begins. That's always at a passage, so each answer here is how many are skipped.
import ./music { Music, Passage, written_start }
import ./units { clock, read_clock }

// `next` is none in the last passage.
pub type Refusal =
  | not_a_time
  | past_the_end(ending: Int)
  | partway(time: Int, start: Int, next: Int?)

pub fn Refusal.reason(self) -> Text {
  match self {
    :not_a_time => "Enter a time from 0:00 on, such as 2:32 or 152."
    :past_the_end(ending) => "The piece ends at {clock(ending)}. Enter an earlier time."
    :partway(time, start, next) => {
      choices = if next is some(later) { "{clock(start)} or {clock(later)}" } else { clock(start) }
      "{clock(time)} is partway through a passage, and only whole ones are played. Try {choices}."
    }
  }
}

// Music is only shortened by whole passages, so a time that's partway through one is refused.
pub fn at_time(passages: Music, time: Int) -> Size {
  require time >= 0
  claim if succeeds {
    result < passages.size and written_start(passages, result) == time
  }

  claim succeeds == any at in 0..passages.size { written_start(passages, at) == time }

  for at in 0..passages.size {
    (start, end) = (written_start(passages, at), written_start(passages, at + 1))
    if time == start { return at }
    if time < end {
      fail Refusal.partway(time, start, if at + 1 < passages.size { end } else { none })
    }
  }

  fail Refusal.past_the_end(written_start(passages, passages.size))
}

pub fn read(passages: Music, typed: Str) -> Size {
  if typed.is_blank() { return 0 }
  at_time(passages, read_clock(typed) else fail Refusal.not_a_time)
}

// It stays with its passage. If that's the one that goes, it's the next, or else the last.
pub fn after_removal(passages: [Passage], skipped: Size, removed: Size) -> Size {
  require passages.size >= 2 and skipped < passages.size and removed < passages.size
  spec remaining = passages[..removed] + passages[removed + 1..]
  claim result < remaining.size and (skipped > 0 or result == 0)
  claim removed == skipped or remaining[result] == passages[skipped]

  if removed < skipped { skipped - 1 } else { min(skipped, passages.size - 2) }
}

// `order` has each passage's old position. A piece that's played from the top still is.
pub fn after_reorder(skipped: Size, order: [Int]) -> Size {
  require order.has(skipped)
  claim if skipped == 0 { result == 0 } else { order[result] == skipped }

  if skipped == 0 {
    0
  } else {
    order.find(skipped) else panic("the order has every passage")
  }
}

// Taps seldom fall on the same tenth of a second twice. Of two that are as near, it's the later.
pub fn nearest(passages: Music, time: Int) -> Size {
  claim result < passages.size and every at in 0..passages.size {
    (written_start(passages, result) - time).abs() <= (written_start(passages, at) - time).abs()
  }

  List
      .filled_by(passages.size, at => at)
      .min_by(at => ((written_start(passages, at) - time).abs(), -at))
    else panic("music has a passage")
}
