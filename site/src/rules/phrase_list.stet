// A passage's phrases as they're typed: their lengths in seconds, such as "8, 8, 6.5".
import ./music { PhraseLength, Phrases, longest_phrase, shortest_phrase }
import ./units { Unit }

pub fn write(phrases: [PhraseLength]) -> Text {
  phrases.map(length => Unit.seconds.number(length)).join(", ")
}

// A comma always separates two phrases here, and is never a decimal mark.
pub fn read(text: Str) -> Phrases? {
  var lengths = List<PhraseLength>()
  spaced = text.replace(",", " ")
  for word in spaced.words() {
    lengths.push(try Unit.seconds.read(word, shortest_phrase, longest_phrase))
  }

  Phrases.of(lengths)
}

expect read("8, 8,6.5  4") == some([80, 80, 65, 40])
expect ["", " , ", "8, x", "8 0", "601", "1 ".repeat(33)].all(text => read(text) is none)

test "what's written reads back" (phrases: Phrases) { expect read(write(phrases)) == phrases }

test "lengths that are written with decimal commas are never taken for others" (phrases: Phrases) {
  lengths = phrases.map(length => Unit.seconds.number(length).replace(".", ","))
  for between in [" ", ", ", "  ", " , "] {
    if read(lengths.join(between)) is some(taken) { expect taken == phrases }
  }
}
