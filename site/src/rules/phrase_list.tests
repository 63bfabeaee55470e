type Answer = taken(Phrases) | refused(Refusal)

fn answer(text: Str) -> Answer {
  phrases = read(text) catch refusal { return :refused(refusal) }
  :taken(phrases)
}

expect read("8, 8,6.5  4") == [80, 80, 65, 40]
expect read("7, 5") == [70, 50] and read("8,8,8") == [80, 80, 80]
expect ["7,5 7,5", "6,5", "8, 6,5", "6,5, 8"].all(text => answer(text) == :refused(:unclear_comma))

expect ["", " , ", "8, x", "8 0", "601", "1 ".repeat(33)].all(
  text => answer(text) == :refused(:not_lengths)
)

test "what's written reads back" (phrases: Phrases) { expect read(write(phrases)) == phrases }

test "lengths that are written with decimal commas are never taken for others" (phrases: Phrases) {
  lengths = phrases.map(length => Unit.seconds.number(length).replace(".", ","))
  for between in [" ", ", ", "  ", " , "] {
    if answer(lengths.join(between)) is :taken(taken) { expect taken == phrases }
  }
}

test "a comma is unclear only between two whole numbers that stand alone" {
  var texts: List<Text> = [""]
  for _ in 0..7 {
    texts = texts.flat_map(text => ["7", ".", ",", " "].map(next => text + next))
    for text in texts {
      var shape = " {text} "
      while shape.contains("77") { shape = shape.replace("77", "7") }
      if shape.contains(" 7,7 ") or shape.contains(" 7,7, ") {
        expect answer(text) == :refused(:unclear_comma)
      } else {
        expect not has_unclear_comma(text) and answer(text) == answer(text.replace(",", " "))
      }
    }
  }
}
