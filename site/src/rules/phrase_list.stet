// A passage's phrases as they're typed: their lengths in seconds, such as "8, 8, 6.5".
import ./music { PhraseLength, Phrases, longest_phrase, most_phrases, shortest_phrase }
import ./units { Unit }

pub type Refusal = not_lengths | unclear_comma

pub fn Refusal.reason(self) -> Text {
  match self {
    :not_lengths => "Enter up to {most_phrases} lengths, each from 0.5 to 600 seconds."
    :unclear_comma => "In place of “7,5”, write “7.5” for one phrase, or “7, 5” for two."
  }
}

pub fn write(phrases: [PhraseLength]) -> Text {
  phrases.map(length => Unit.seconds.number(length)).join(", ")
}

// Every other field reads "7,5" as 7.5, so here it could mean one phrase or two.
fn has_unclear_comma(text: Str) -> Bool {
  text.words().list().any(word => {
    (before, after) = (word.strip_suffix(",") else word).cut(',')
    is_whole_number(before) and is_whole_number(after else "")
  })
}

fn is_whole_number(text: Str) -> Bool {
  not text.is_empty() and text.bytes.all(byte => byte.is_digit())
}

// A comma separates two phrases, and a list is refused if one could be a decimal mark instead.
pub fn read(text: Str) -> Phrases {
  if has_unclear_comma(text) { fail Refusal.unclear_comma }
  var lengths = List<PhraseLength>()
  spaced = text.replace(",", " ")
  for word in spaced.words() {
    lengths.push(
      Unit.seconds.read(word, shortest_phrase, longest_phrase) else fail Refusal.not_lengths
    )
  }

  Phrases.of(lengths) else fail Refusal.not_lengths
}
