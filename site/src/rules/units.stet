// How lengths, paces, times and counts are written, and how they're read from a field.
import ./walk { ticks_per_second }

pub type Units = metric | imperial

// `size` is one of these in what the rules count: millimeters, millimeters a tick, or ticks.
pub table Unit      | symbol: Str | size: F64 | places: Int {
  meters            | "m"         | 1000.0    | 2
  feet              | "ft"        | 304.8     | 1
  meters_per_second | "m/s"       | 100.0     | 2
  feet_per_second   | "ft/s"      | 30.48     | 1
  seconds           | "s"         | 10.0      | 1
}

pub fn Units.length(self) -> Unit {
  if self == :metric { :meters } else { :feet }
}

// The side of a square on the graph paper, which is a meter or a yard.
pub fn Units.square(self) -> F64 {
  if self == :metric { 1000.0 } else { 3.0 * Unit.feet.size }
}

// What a point snaps to on the floor plan, which is a quarter of a meter or a foot.
pub fn Units.grid_step(self) -> F64 {
  if self == :metric { 250.0 } else { Unit.feet.size }
}

pub fn Units.pace(self) -> Unit {
  if self == :metric { :meters_per_second } else { :feet_per_second }
}

// The number alone, with no zeros after its last decimal.
pub fn Unit.number(self, amount: Int) -> Text {
  "{(F64(amount) / @size).round_to(@places).without_exponent()}"
}

pub fn Unit.show(self, amount: Int) -> Text { "{@number(amount)} {@symbol}" }

// This always has one decimal, for a figure that changes as people watch.
pub fn Unit.show_roughly(self, amount: Int) -> Text {
  "{(F64(amount) / @size).to_fixed(1)} {@symbol}"
}

// Gives none for anything but a number from `least` to `most`. A comma can be the decimal mark.
pub fn Unit.read(self, text: Str, least: Int, most: Int) -> Int? {
  claim if result is some(amount) { least <= amount <= most }

  // A limit is shown rounded, and has to be accepted as it's shown.
  typed = (text.trim().strip_suffix(@symbol) else text).trim().replace(",", ".")
  if least > most { return none }
  if typed == @number(least) { return least }
  if typed == @number(most) { return most }
  amount = try ((try typed.to_float()) * @size).round().to_int()
  if least <= amount <= most { amount } else { none }
}

pub fn seconds(ticks: Int) -> Text { Unit.seconds.show(ticks) }

pub fn times(count: Int) -> Text {
  match count {
    1 => "once"
    2 => "twice"
    else => "{count} times"
  }
}

// A time on the music's clock, such as 1:04.5. It's negative before the first note.
pub fn clock(ticks: Int) -> Text {
  whole = ticks.abs() / ticks_per_second
  sign = if ticks < 0 { "−" } else { "" }
  "{sign}{whole / 60}:{(whole % 60).zero_pad(2)}.{ticks.abs() % ticks_per_second}"
}

// The same, with no tenths if it's a whole second.
pub fn short_clock(ticks: Int) -> Text {
  full = clock(ticks)
  full.strip_suffix(".0") else full
}

// Reads "2:32", "2:32.0" or "152". Gives none for anything else, or a time before the first note.
pub fn read_clock(text: Str) -> Int? {
  (minutes, some(rest)) =
    text.trim().cut(':') else return Unit.seconds.read(text, 0, Int.max_value())

  // "2:3" could mean 2:03 or 2:30.
  if rest.size < 2 or not rest[1].is_digit() or not rest[0].is_digit() { return none }
  minute = 60 * ticks_per_second
  whole = try minutes.parse_digits(10)?.checked_mul(minute)
  whole.checked_add(try Unit.seconds.read(rest, 0, minute - 1))
}

expect [0, 645, 6000, -7].map(clock) == ["0:00.0", "1:04.5", "10:00.0", "−0:00.7"]
expect [0, 645, 6000, -100].map(short_clock) == ["0:00", "1:04.5", "10:00", "−0:10"]
expect [0, 30, 45, 1000].map(seconds) == ["0 s", "3 s", "4.5 s", "100 s"]
expect (Unit.meters.show(3048), Unit.feet.show(3048)) == ("3.05 m", "10 ft")
expect Unit.meters.show_roughly(3000) == "3.0 m"

test "a field takes what a person would type, and nothing out of range" {
  expect ["2.5", " 2,5 ", "2.5 m", "2.50"].all(text => Unit.meters.read(text, 0, 9000) == 2500)
  expect ["", "long", "-1", "9.01", "1e99", "NaN"].all(
    text => Unit.meters.read(text, 0, 9000) is none
  )
  expect Unit.feet.read("10", 0, 9000) == 3048
}

test "a limit is accepted as it's shown" (unit: Unit, least: u8, span: u16) {
  most = Int(least) + span
  expect unit.read(unit.number(least), least, most) is not none
  expect unit.read(unit.number(most), least, most) is not none
}

test "a time is read in minutes and seconds, or in seconds alone" {
  expect ["2:32", "2:32.0", "152", " 02:32,0 ", "152 s"].all(text => read_clock(text) == 1520)
  expect ["0:00", "0", "0:07.5", "61:00"].map(read_clock)
    == [some(0), some(0), some(75), some(36_600)]
  expect [
    "", "soon", "-3", "-0:08", "0:-8", "2:3", "2:60", "2:", ":32", "1:02:32", "NaN", "1e99",
    "{Int.max_value()}:00", "{"9".repeat(30)}:00",
  ].all(text => read_clock(text) is none)
}

test "a time reads back as it's shown" (ticks: u32) {
  expect read_clock(clock(ticks)) == Int(ticks)
}
