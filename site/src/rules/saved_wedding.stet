// A wedding as it's written in the browser's storage and in a file. Plans were saved before there
// was a second piece, so the first is four loose fields here. They stay, so that every plan is
// saved and opened as it always was, and only this file knows of them.
import json { Json }
import ./aisle { Aisle }
import ./music { Music }
import ./party { Party }
import ./piece { Piece }
import ./planner { Entries, LeadIn }
import ./units { Units }
import ./wedding { OwnMusic, Wedding, least_gap, most_gap }

// `piece` is the first piece's name, and `music`, `lead_in` and `skipped` are the rest of it.
pub data SavedWedding is Json {
  title: Text,
  piece: Text,
  aisle: Aisle,
  party: Party,
  music: Music,
  gap: Int where least_gap <= it <= most_gap = 2500,
  lead_in: LeadIn = 50,
  entries: Entries = :on_phrases,
  units: Units = :metric,
  own_music: OwnMusic? = none,
  skipped: Size = 0,
} where skipped < music.size

pub fn SavedWedding.new(wedding: Wedding) -> SavedWedding {
  claim result.wedding() == wedding

  SavedWedding {
    title: wedding.title,
    piece: wedding.first_piece.name,
    aisle: wedding.aisle,
    party: wedding.party,
    music: wedding.first_piece.music,
    gap: wedding.gap,
    lead_in: wedding.first_piece.lead_in,
    entries: wedding.entries,
    units: wedding.units,
    own_music: wedding.own_music,
    skipped: wedding.first_piece.skipped,
  }
}

pub fn SavedWedding.wedding(self) -> Wedding {
  Wedding {
    title: @title,
    aisle: @aisle,
    party: @party,
    first_piece: Piece { name: @piece, music: @music, lead_in: @lead_in, skipped: @skipped },
    own_music: @own_music,
    gap: @gap,
    entries: @entries,
    units: @units,
  }
}

pub fn write(wedding: Wedding) -> Text { json.encode(SavedWedding(wedding)) }

pub fn read(text: Str) -> Wedding? { json.try_decode<SavedWedding>(text)?.wedding() }
