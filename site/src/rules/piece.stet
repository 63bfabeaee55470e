// One piece of music, as it's entered.
import json { Json }
import ./music { Music, written_start }
import ./planner { Entries, LeadIn, PiecePlan }
import ./walk { Walk }

// Everyone enters to the first piece, unless the last walker has her own.
pub type WhichPiece = first | hers

// "Begin at" is kept as the number of passages before it, so it can't fall partway through one.
pub data Piece is Json { name: Text, music: Music, lead_in: LeadIn = 50, skipped: Size = 0 }
  where skipped < music.size

pub fn Piece.begin_at(self) -> Int { written_start(@music, @skipped) }

pub fn Piece.plan(self, walks: [Walk], entries: Entries) -> PiecePlan {
  planner.plan(walks, @music, @lead_in, entries, skipped: @skipped)
}
