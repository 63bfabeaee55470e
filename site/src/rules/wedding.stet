// Everything that someone enters. This is what's saved, and the plan is worked out from it.
import json { Json }
import ./aisle { Aisle }
import ./music { Music, is_allowed }
import ./party { Party }
import ./planner { Entries, LeadIn, Plan }
import ./units { Units }

pub const least_gap = 500
pub const most_gap = 20_000

pub data Wedding is Json {
  title: Text,
  piece: Text,
  aisle: Aisle,
  party: Party,
  music: Music,
  gap: Int where least_gap <= it <= most_gap = 2500,
  lead_in: LeadIn = 50,
  entries: Entries = :on_phrases,
  units: Units = :metric,
}

// The plan has a walk and a start for each person, in the agreed order.
pub fn Wedding.plan(self) -> Plan {
  claim result.passages == @music and result.lead_in == @lead_in
  claim result.walks == @party.walks(@aisle.length(), @gap)
  claim planner.enters_as_asked(result, @entries)
  claim planner.takes_least_music(result) and planner.is_short_only_if_forced(result)

  planner.plan(@party.walks(@aisle.length(), @gap), @music, @lead_in, @entries)
}
