// The people who walk, in the order that they've agreed. Only `agree_order` changes that order.
import json { Json }
import unicode
import ./aisle { AisleLength }
import ./numbering { told_apart }
import ./walk { Aside, Gap, Pace, Pause, Train, Walk }

pub const most_walkers = 30

// The places at the front are in a row to each side, and these are millimeters along it.
const nearest_place = 1400
const place_width = 800

// As someone sees it who's walking toward the front.
pub type Side = left | right

pub type Id = Int where 0 <= it < most_walkers

pub data Walker {
  key id: Id,
  name: Text,
  role: Text = "",
  pace: Pace = 60,
  train: Train = 0,
  pause: Pause = 20,
  side: Side = :left,
  waits_for_clear_aisle: Bool = false,
}

// The last walker is the one who's timed to the end of the music, and stays at the front.
pub type Party { pub readonly walkers: List<Walker> }
  where 1 <= walkers.size <= most_walkers and has_distinct_ids(walkers)

pub Party is Json

fn has_distinct_ids(walkers: [Walker]) -> Bool {
  claim result == walkers.all_distinct(walker => walker.id)

  Set.of(walkers.map(walker => walker.id)).size == walkers.size
}

pub fn Party.new(walkers: [Walker]) -> Party {
  claim result.walkers == walkers

  Party { walkers }
}

pub fn Party.order(self) -> List<Id> {
  claim result.size == @walkers.size and every at, id in result { id == @walkers[at].id }

  @walkers.map(walker => walker.id)
}

// What to call someone in a cue, even if their name has been left blank or is someone else's too.
pub fn Party.name(self, at: Int) -> Text {
  told_apart(List.filled_by(@walkers.size, index => @own_name(index)))[at]
}

fn Party.own_name(self, at: Int) -> Text {
  walker = @walkers[at]
  if not walker.name.is_blank() { return walker.name.trim() }
  if walker.role.is_blank() { "Walker {at + 1}" } else { walker.role.trim() }
}

pub proof fn no_two_people_are_called_alike(party: Party, earlier: Size, later: Size) {
  require earlier < later < party.walkers.size
  claim if party.name(earlier) returns first {
    if party.name(later) returns second { unicode.name_key(first) != unicode.name_key(second) }
  }
}

// A new attendant goes just ahead of the last walker, on the side that has fewer people.
// allow(slow-guard): a party has at most 30 people.
pub fn Party.add(edit self) -> Id? {
  claim (result is none) == (old @walkers.size == most_walkers)
  claim if result is none { self == old self }
  claim if result is some(id) {
    last = old @walkers.size - 1
    @order() == (old @order())[..last] + [id] + (old @order())[last..]
      and @walkers.without(last) == old @walkers
  }

  id = try first_free_id(@order())
  attendants = @walkers[..@walkers.size - 1]
  on_left = attendants.count(walker => walker.side == :left)
  side: Side = if on_left * 2 > attendants.size { :right } else { :left }

  @walkers.insert(attendants.size, Walker { id, name: "", side })
  id
}

fn first_free_id(taken: [Id]) -> Id? {
  claim if result is some(id) { not taken.has(id) } else { taken.size >= most_walkers }

  for id in 0..most_walkers {
    if not taken.has(id) { return id }
  }

  proof pigeonhole(range_list(0, most_walkers), id => id, taken.map(id => Int(id)))
  none
}

// There's always someone left to walk.
pub fn Party.remove(edit self, id: Id) {
  claim if old @walkers.size == 1 {
    self == old self
  } else {
    @walkers == (old @walkers).filter(walker => walker.id != id)
  }

  // allow(slow-guard): a party has at most 30 people.
  if @walkers.size > 1 { @walkers.retain(walker => walker.id != id) }
}

pub fn Party.update(edit self, changed: Walker) {
  claim @order() == old @order()
  claim every at, walker in old @walkers {
    @walkers[at] == if walker.id == changed.id { changed } else { walker }
  }

  // allow(slow-guard): a party has at most 30 people.
  if @walkers.find_where(walker => walker.id == changed.id) is some(at) { @walkers[at] = changed }
}

// Anyone who isn't named goes first, so a list that's out of date can't lose or repeat a person.
pub fn Party.agree_order(edit self, order: [Id]) {
  claim is_permutation(@walkers, old @walkers)
  claim if is_permutation(order, old @order()) { @order() == order }

  // Whatever the list is, nobody who's named in it goes ahead of someone who's named before them.
  claim every later, behind in @walkers {
    every ahead in @walkers[..later] {
      if order.find(ahead.id) is some(place) {
        order.find(behind.id) is some(next) and place < next
      }
    }
  }

  // allow(slow-guard): a party has at most 30 people.
  @walkers.sort_by(walker => order.find(walker.id) else -1)
  prove if is_permutation(order, old @order()) { @walkers.map(walker => walker.id) == order } by {
    permutation_map(@walkers, old @walkers, walker => walker.id)
    prove (old @order()).all_distinct(id => id)
    permutation_distinct(order, old @order(), id => id)
    sorted_by_place(@walkers.map(walker => walker.id), order)
  }
}

// There's only one way to put the ids of a list in the order of their places in it.
proof fn sorted_by_place(ids: [Id], order: [Id]) {
  require is_permutation(ids, order) and order.all_distinct(id => id)
  require ids.sorted((a, b) => (order.find(a) else -1) < (order.find(b) else -1))
  claim ids == order

  // No two ids have the same place, so nothing ties.
  permutation_sorted(ids, order, (a, b) => (order.find(a) else -1) < (order.find(b) else -1))
}

// Each side fills from its far end, so that nobody has to squeeze past someone who's standing.
pub fn Party.aside(self, at: Size) -> Aside {
  claim if at == @walkers.size - 1 { result == 0 } else { result >= nearest_place }

  last = @walkers.size - 1
  if at == last { return 0 }
  side = @walkers[at].side
  nearest_place + place_width * @walkers[at + 1..last].count(walker => walker.side == side)
}

// Whoever comes later to the same side stops short of those who are already standing there.
pub proof fn nobody_squeezes_past(party: Party, earlier: Size, later: Size) {
  require earlier < later < party.walkers.size
  require party.walkers[earlier].side == party.walkers[later].side
  claim party.aside(later) + 800 <= party.aside(earlier)
}

pub fn Party.walks(self, aisle: AisleLength, gap: Gap, has_own_music: Bool) -> List<Walk> {
  claim result.size == @walkers.size
  claim every at, walker in @walkers {
    walk = result[at]
    (walk.pace, walk.train, walk.pause) == (walker.pace, walker.train, walker.pause)
      and walk.aisle == aisle
      and walk.gap == gap
      and walk.waits_for_clear_aisle == walker.waits_for_clear_aisle
      and walk.waits_for_next_piece == (has_own_music and at == result.size - 1)
      and walk.aside == @aside(at)
      and (walk.aside > 0) == (at < result.size - 1)
  }

  var walks = List<Walk>()
  for at, walker in @walkers {
    walks.push(Walk {
      aisle,
      aside: @aside(at),
      pace: walker.pace,
      train: walker.train,
      pause: walker.pause,
      gap,
      waits_for_clear_aisle: walker.waits_for_clear_aisle,
      waits_for_next_piece: has_own_music and at == @walkers.size - 1,
    })
  }

  walks
}
