// One piece of music as it's entered, and the ways in which its passages can be edited.
import json { Json }
import ./music { Music, Passage, written_start }
import ./planner { Entries, LeadIn, PiecePlan }
import ./walk { Walk }

// There's always a first piece, and the last walker may have her own after it.
pub type WhichPiece = first | hers

// "Begin at" is kept as the number of passages before it, so it can't fall partway through one.
pub data Piece is Json { name: Text, music: Music, lead_in: LeadIn = 50, skipped: Size = 0 }
  where skipped < music.size

pub fn Piece.begin_at(self) -> Int { written_start(@music, @skipped) }

// With every passage once.
pub fn Piece.written_length(self) -> Int { written_start(@music, @music.size) }

pub fn Piece.plan(self, walks: [Walk], entries: Entries) -> PiecePlan {
  planner.plan(walks, @music, @lead_in, entries, skipped: @skipped)
}

// The rest of this file has every edit to the passages. Through each, "Begin at" stays with its
// passage, and a piece that's played from the top still is.

// It's none if that would allow too many arrangements.
pub fn Piece.with_passage(self, at: Size, changed: Passage) -> Piece? {
  require at < @music.size
  claim if result is some(edited) {
    edited.skipped == @skipped and edited.music == @music[..at] + [changed] + @music[at + 1..]
  }

  var passages: List<Passage> = copy @music
  passages[at] = changed
  Piece { ..self, music: try Music.of(passages) }
}

// It goes at the end, unless there's no room for it.
pub fn Piece.with_new_passage(self) -> Piece? {
  claim if result is some(edited) {
    edited.skipped == @skipped and edited.music[..@music.size] == @music
  }

  Piece { ..self, music: try Music.of(@music + [Passage { name: "", phrases: [80, 80] }]) }
}

// If it's the passage at "Begin at" that goes, the piece begins at the next, or else the last.
pub fn Piece.without_passage(self, removed: Size) -> Piece {
  require @music.size >= 2 and removed < @music.size
  claim result.music == @music[..removed] + @music[removed + 1..]
  claim @skipped > 0 or result.skipped == 0
  claim removed == @skipped or result.music[result.skipped] == @music[@skipped]

  skipped = if removed < @skipped { @skipped - 1 } else { min(@skipped, @music.size - 2) }
  Piece { ..self, music: @music[..removed] + @music[removed + 1..], skipped }
}

// `order` has each passage's old position.
pub fn Piece.reordered(self, order: [Int]) -> Piece {
  require order.has(@skipped) and order.all(at => 0 <= at < @music.size)
  claim result.music == order.map(at => @music[at])
  claim if @skipped == 0 { result.skipped == 0 } else { order[result.skipped] == @skipped }

  place = order.find(@skipped) else panic("the order has every passage")
  Piece {
    ..self,
    music: order.map(at => @music[at]),
    skipped: if @skipped == 0 { 0 } else { place },
  }
}

// After "Mark by ear" every passage is new, and taps seldom fall on the same tenth of a second
// twice. So the piece begins at the nearest, or at the later of two that are as near.
pub fn Piece.marked_afresh(self, marks: Music) -> Piece {
  claim result.music == marks and every at in 0..marks.size {
    (result.begin_at() - @begin_at()).abs() <= (written_start(marks, at) - @begin_at()).abs()
  }

  time = @begin_at()
  skipped = List
      .filled_by(marks.size, at => at)
      .min_by(at => ((written_start(marks, at) - time).abs(), -at))
    else panic("music has a passage")
  Piece { ..self, music: marks, skipped }
}
