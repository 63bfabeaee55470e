// A passage's phrases as they're typed: their lengths in seconds, such as "8, 8, 6.5".
import ./music { PhraseLength, Phrases, longest_phrase, shortest_phrase }
import ./units { Unit }

pub fn write(phrases: [PhraseLength]) -> Text {
  phrases.map(length => Unit.seconds.number(length)).join(", ")
}

// Every other field reads "7,5" as 7.5, so here it could mean one phrase or two.
pub fn has_unclear_comma(text: Str) -> Bool {
  text.words().list().any(word => {
    (before, after) = (word.strip_suffix(",") else word).cut(',')
    is_whole_number(before) and is_whole_number(after else "")
  })
}

fn is_whole_number(text: Str) -> Bool {
  not text.is_empty() and text.bytes.all(byte => byte.is_digit())
}

// A comma separates two phrases, and a list is refused if one could be a decimal mark instead.
pub fn read(text: Str) -> Phrases? {
  if has_unclear_comma(text) { return none }
  var lengths = List<PhraseLength>()
  spaced = text.replace(",", " ")
  for word in spaced.words() {
    lengths.push(try Unit.seconds.read(word, shortest_phrase, longest_phrase))
  }

  Phrases.of(lengths)
}

expect read("8, 8,6.5  4") == some([80, 80, 65, 40])
expect (read("7, 5"), read("8,8,8")) == (some([70, 50]), some([80, 80, 80]))
expect ["7,5 7,5", "6,5", "8, 6,5", "6,5, 8"].all(text => read(text) is none)
expect ["", " , ", "8, x", "8 0", "601", "1 ".repeat(33)].all(text => read(text) is none)

test "what's written reads back" (phrases: Phrases) { expect read(write(phrases)) == phrases }

test "lengths that are written with decimal commas are never taken for others" (phrases: Phrases) {
  lengths = phrases.map(length => Unit.seconds.number(length).replace(".", ","))
  for between in [" ", ", ", "  ", " , "] {
    if read(lengths.join(between)) is some(taken) { expect taken == phrases }
  }
}

test "a comma is unclear only between two whole numbers that stand alone" {
  var texts: List<Text> = [""]
  for _ in 0..7 {
    texts = texts.flat_map(text => ["7", ".", ",", " "].map(next => text + next))
    for text in texts {
      var shape = " {text} "
      while shape.contains("77") { shape = shape.replace("77", "7") }
      if shape.contains(" 7,7 ") or shape.contains(" 7,7, ") {
        expect has_unclear_comma(text) and read(text) is none
      } else {
        expect not has_unclear_comma(text) and read(text) == read(text.replace(",", " "))
      }
    }
  }
}
