// The people who walk, in the order that they've agreed. Only `agree_order` changes that order.
import json { Json }
import ./aisle { AisleLength }
import ./walk { Aside, Gap, Pace, Pause, Train, Walk }

pub const most_walkers = 30

// The places at the front are in a row to each side, and these are millimeters along it.
const nearest_place = 1400
const place_width = 800

// As someone sees it who's walking toward the front.
pub type Side = left | right

pub type Id = Int where 0 <= it < most_walkers

pub data Walker {
  key id: Id,
  name: Text,
  role: Text = "",
  pace: Pace = 60,
  train: Train = 0,
  pause: Pause = 20,
  side: Side = :left,
  waits_for_clear_aisle: Bool = false,
}

// The last walker is the one who's timed to the end of the music, and stays at the front.
pub type Party { pub readonly walkers: List<Walker> }
  where 1 <= walkers.size <= most_walkers and has_distinct_ids(walkers)

pub Party is Json

fn has_distinct_ids(walkers: [Walker]) -> Bool {
  Set.of(walkers.map(walker => walker.id)).size == walkers.size
}

pub fn Party.new(walkers: [Walker]) -> Party {
  claim result.walkers == walkers

  Party { walkers }
}

pub fn Party.order(self) -> List<Id> { @walkers.map(walker => walker.id) }

// What to call someone in a cue, even if their name has been left blank.
pub fn Party.name(self, at: Int) -> Text {
  walker = @walkers[at]
  if not walker.name.is_blank() { return walker.name.trim() }
  if walker.role.is_blank() { "Walker {at + 1}" } else { walker.role.trim() }
}

// A new attendant goes just ahead of the last walker, on the side that has fewer people.
// allow(slow-guard): a party has at most 30 people.
pub fn Party.add(edit self) -> Id? {
  claim if result is none { self == old self }
  claim if result is some(id) {
    last = old @walkers.size - 1
    @order() == (old @order())[..last] + [id] + (old @order())[last..]
  }

  id = try first_free_id(@order())
  attendants = @walkers[..@walkers.size - 1]
  on_left = attendants.count(walker => walker.side == :left)
  side: Side = if on_left * 2 > attendants.size { :right } else { :left }

  @walkers.insert(attendants.size, Walker { id, name: "", side })
  id
}

fn first_free_id(taken: [Id]) -> Id? {
  for id in 0..most_walkers {
    if not taken.has(id) { return id }
  }

  none
}

// There's always someone left to walk.
pub fn Party.remove(edit self, id: Id) {
  claim @walkers == old @walkers or @walkers == (old @walkers).filter(walker => walker.id != id)

  // allow(slow-guard): a party has at most 30 people.
  if @walkers.size > 1 { @walkers.retain(walker => walker.id != id) }
}

pub fn Party.update(edit self, changed: Walker) {
  claim @order() == old @order()

  // allow(slow-guard): a party has at most 30 people.
  if @walkers.find_where(walker => walker.id == changed.id) is some(at) { @walkers[at] = changed }
}

// Anyone who isn't named goes first, so a list that's out of date can't lose or repeat a person.
pub fn Party.agree_order(edit self, order: [Id]) {
  claim is_permutation(@walkers, old @walkers)

  // allow(slow-guard): a party has at most 30 people.
  @walkers.sort_by(walker => order.find(walker.id) else -1)
}

// Each side fills from its far end, so that nobody has to squeeze past someone who's standing.
pub fn Party.aside(self, at: Size) -> Aside {
  last = @walkers.size - 1
  if at == last { return 0 }
  side = @walkers[at].side
  nearest_place + place_width * @walkers[at + 1..last].count(walker => walker.side == side)
}

pub fn Party.walks(self, aisle: AisleLength, gap: Gap) -> List<Walk> {
  claim result.size == @walkers.size
  claim every at, walker in @walkers {
    walk = result[at]
    (walk.pace, walk.train, walk.pause) == (walker.pace, walker.train, walker.pause)
      and walk.aisle == aisle
      and walk.gap >= gap
      and (walk.aside > 0) == (at < result.size - 1)
  }

  var walks = List<Walk>()
  for at, walker in @walkers {
    walks.push(Walk {
      aisle,
      aside: @aside(at),
      pace: walker.pace,
      train: walker.train,
      pause: walker.pause,
      gap: if walker.waits_for_clear_aisle { max(aisle, gap) } else { gap },
    })
  }

  walks
}
