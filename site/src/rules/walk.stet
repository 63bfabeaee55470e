// One person's walk: down the aisle, a pause at the front, and then aside to their place.
//
// Time is counted in ticks, which are tenths of a second. Distances are in millimeters along the
// route from the door, so a corner makes no difference to them.
import ./aisle { AisleLength, longest_aisle }

pub const ticks_per_second = 10

pub const slowest = 20
pub const quickest = 200
pub const longest_train = 10_000
pub const longest_pause = 1200

// A pace is in millimeters a tick, which is the same as centimeters a second.
pub type Pace = Int where slowest <= it <= quickest
pub type Train = Int where 0 <= it <= longest_train
pub type Pause = Int where 0 <= it <= longest_pause
pub type Gap = Int where 500 <= it <= longest_aisle
pub type Aside = Int where 0 <= it <= 50_000

// `aside` is how far their place is from the front, and `gap` is the room that they leave ahead.
// A last walker who has their own music waits for the next piece, and for everyone to be in place.
pub data Walk {
  aisle: AisleLength,
  aside: Aside,
  pace: Pace,
  train: Train,
  pause: Pause,
  gap: Gap,
  waits_for_clear_aisle: Bool = false,
  waits_for_next_piece: Bool = false,
}

// This and the next four count ticks from when the walker steps through the door.
pub fn Walk.reaches_front(self) -> Int {
  claim @pace * (result - 1) < @aisle <= @pace * result

  @aisle.ceil_div(@pace)
}

pub fn Walk.leaves_front(self) -> Int { @reaches_front() + @pause }

pub fn Walk.clears_aisle(self) -> Int {
  claim every elapsed: Int { has_left_aisle(self, elapsed) == (elapsed >= result) }

  @leaves_front() + @train.ceil_div(@pace)
}

pub fn Walk.reaches_place(self) -> Int { @leaves_front() + @aside.ceil_div(@pace) }

// Someone who has reached their place draws their train in after them, at their own pace.
pub fn Walk.settles(self) -> Int {
  claim every elapsed: Int { is_settled(self, elapsed) == (elapsed >= result) }

  @leaves_front() + (@aside + @train).ceil_div(@pace)
}

// How much of the end of a piece the last walker takes. One who waits for the next takes none, and
// is timed as if she started on the last note, since the way has to be clear for her by then.
pub fn Walk.share_of_piece(self) -> Int {
  if @waits_for_next_piece { 0 } else { @reaches_front() }
}

// The same walk, as it's timed to a piece of the walker's own.
pub fn Walk.alone(self) -> Walk { Walk { ..self, waits_for_next_piece: false } }

pub fn Walk.place(self) -> Int { @aisle + @aside }

// Where the walker's feet are. It's negative until they step through the door.
pub fn Walk.feet(self, elapsed: Int) -> Int {
  claim result == feet_at(self, elapsed)

  min(@covered(elapsed), @place())
}

// Where the end of the train is, or the feet of someone who has no train.
pub fn Walk.tail(self, elapsed: Int) -> Int {
  claim result == tail_at(self, elapsed)

  min(@covered(elapsed) - @train, @place())
}

// How far the walker would have gone if they didn't stop at their place.
fn Walk.covered(self, elapsed: Int) -> Int {
  since_leaving = elapsed - @leaves_front()
  if since_leaving > 0 { @aisle + @pace * since_leaving } else { min(@pace * elapsed, @aisle) }
}

// The claims about spacing are stated with these, which describe the same walk for all time.
pub spec fn covered_at(walk: Walk, elapsed: Int) -> Int {
  down_the_aisle = min(walk.pace * elapsed, walk.aisle)
  turned_aside = walk.pace * max(elapsed - walk.reaches_front() - walk.pause, 0)
  down_the_aisle + turned_aside
}

pub spec fn feet_at(walk: Walk, elapsed: Int) -> Int {
  min(covered_at(walk, elapsed), walk.aisle + walk.aside)
}

pub spec fn tail_at(walk: Walk, elapsed: Int) -> Int {
  min(covered_at(walk, elapsed) - walk.train, walk.aisle + walk.aside)
}

// The pause is over, and both the walker and the whole of their train are at their place.
pub spec fn is_settled(walk: Walk, elapsed: Int) -> Bool {
  elapsed >= walk.reaches_front() + walk.pause and tail_at(walk, elapsed) == walk.aisle + walk.aside
}

// The pause is over, and the end of the train has come to the end of the aisle.
pub spec fn has_left_aisle(walk: Walk, elapsed: Int) -> Bool {
  elapsed >= walk.reaches_front() + walk.pause and tail_at(walk, elapsed) >= walk.aisle
}
