// Where a piece begins. That's always at a passage, so each answer here is how many are skipped.
import ./music { Music, Passage, written_start }

// It stays with its passage. If that's the one that goes, it's the next, or else the last.
pub fn after_removal(passages: [Passage], skipped: Size, removed: Size) -> Size {
  require passages.size >= 2 and skipped < passages.size and removed < passages.size

  if removed < skipped { skipped - 1 } else { min(skipped, passages.size - 2) }
}

// `order` has each passage's old position. A piece that's played from the top still is.
pub fn after_reorder(skipped: Size, order: [Int]) -> Size {
  require order.has(skipped)

  if skipped == 0 {
    0
  } else {
    order.find(skipped) else panic("the order has every passage")
  }
}

// Taps seldom fall on the same tenth of a second twice. Of two that are as near, it's the later.
pub fn nearest(passages: Music, time: Int) -> Size {
  List
      .filled_by(passages.size, at => at)
      .min_by(at => ((written_start(passages, at) - time).abs(), -at))
    else panic("music has a passage")
}
