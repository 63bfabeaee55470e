// Where everyone is at one moment. `now` is in ticks, and may fall between two of them.
import ./plan { Plan }
import ./walk { Walk, slowest }

// The room between people who are lined up outside the door.
const queue_spacing = 900.0

pub table Stage | label: Str {
  waiting       | "waiting"
  walking       | "walking"
  pausing       | "pausing at the front"
  turning_aside | "turning aside"
  in_place      | "in place"
  arrived       | "at the front"
}

// `feet` and `tail` are millimeters along the route. `room` runs from the feet to the end of the
// train ahead, and is none unless both people are under way.
pub data Figure { stage: Stage, feet: F64, tail: F64, room: F64? = none }

pub fn figures(plan: Plan, now: F64) -> List<Figure> {
  var found = List<Figure>()
  for at, walk in plan.walks {
    elapsed = now - F64(plan.starts[at])
    ahead = found.last()
    var figure = if elapsed < 0.0 {
      in_line(walk, elapsed, ahead)
    } else {
      under_way(walk, elapsed)
    }

    if ahead is some(leader) and elapsed >= 0.0 and leader.tail < F64(plan.walks[at - 1].place()) {
      figure.room = leader.tail - figure.feet
    }

    found.push(figure)
  }

  found
}

// How far back from the door the line reaches before anyone has moved, with all of its trains.
pub fn line_length(plan: Plan) -> F64 {
  before_anyone_moves = F64(plan.starts[0]) - queue_spacing / F64(slowest)
  0.0 - figures(plan, before_anyone_moves)[plan.walks.size - 1].tail
}

// People shuffle up as the line moves, and take their last step so as to cross the door on time.
fn in_line(walk: Walk, elapsed: F64, ahead: Figure?) -> Figure {
  stepping_up = max(F64(walk.pace) * elapsed, -queue_spacing)
  feet = if ahead is some(leader) {
    min(stepping_up, leader.tail - min(queue_spacing, F64(walk.gap)))
  } else {
    stepping_up
  }

  Figure { stage: :waiting, feet, tail: feet - F64(walk.train) }
}

fn under_way(walk: Walk, elapsed: F64) -> Figure {
  // Whoever stays at the front leaves their train spread out behind them.
  time = if walk.aside == 0 { min(elapsed, F64(walk.reaches_front())) } else { elapsed }
  tick = time.floor().to_int_clamped(0, 1_000_000_000)
  part = time - F64(tick)
  Figure {
    stage: stage_at(walk, tick),
    feet: between(walk.feet(tick), walk.feet(tick + 1), part),
    tail: between(walk.tail(tick), walk.tail(tick + 1), part),
  }
}

fn between(from: Int, to: Int, part: F64) -> F64 { F64(from) + F64(to - from) * part }

fn stage_at(walk: Walk, tick: Int) -> Stage {
  if tick < walk.reaches_front() { return :walking }
  if walk.aside == 0 { return :arrived }
  if tick < walk.leaves_front() { return :pausing }
  if tick < walk.reaches_place() { :turning_aside } else { :in_place }
}

// A stretch of time, in ticks.
pub data Span { from: Int, to: Int }

// The stretch in which anything happens.
pub fn span_of(plan: Plan) -> Span {
  var to = plan.ending
  for at in 0..plan.walks.size - 1 { to = max(to, plan.starts[at] + plan.walks[at].settles()) }
  Span { from: min(0, plan.starts[0]), to }
}

// The leftover music that's drawn in one person's lane. What comes before a piece's first entry is
// in the lane of whoever makes it, and what plays on is in the last attendant's.
pub fn leftovers_beside(plan: Plan, at: Int) -> List<Span> {
  var found = List<Span>()
  for which in plan.playlist() {
    played = plan.played(which)
    if at == (plan.first_to_enter(which) else 0) {
      from = plan.first_note(which) + played.lead_in
      found.push(Span { from, to: from + played.leftover() })
    }
  }

  if at == plan.walks.size - 2 {
    found.push(Span {
      from: plan.last_note(:first) - plan.first_piece.plays_on(),
      to: plan.last_note(:first),
    })
  }

  found.filter(stretch => stretch.from < stretch.to)
}

// How much of the span a length of time takes up.
pub fn Span.percent(self, length: F64) -> F64 { (100.0 * length / F64(@to - @from)).round_to(3) }

// Round times at which to label the span, with no more than about eight of them.
pub fn Span.round_times(self) -> List<Int> {
  length = @to - @from
  step =
    [50, 100, 150, 300, 600].first_where(it => it * 8 >= length) else length.ceil_div(4800) * 600
  var times = List<Int>()
  for count in @from.ceil_div(step)..=@to.floor_div(step) { times.push(count * step) }
  times
}
