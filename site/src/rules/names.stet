// What the pieces, the passages and the phrases are called. People are named by their party.
import fields
import unicode
import ./music { Phrase }
import ./numbering { told_apart }
import ./piece { WhichPiece }
import ./plan { Plan }
import ./wedding { Wedding }

pub fn piece_name(wedding: Wedding, which: WhichPiece) -> Text {
  pieces = wedding.pieces()
  called = List.filled_by(pieces.size, at => own_name(pieces[at].name, "Piece {at + 1}"))
  told_apart(called)[Int(which)]
}

// Passages are numbered, and told apart, across both pieces.
pub fn passage_name(plan: Plan, which: WhichPiece, at: Int) -> Text {
  passage_names(plan)[passages_before(plan, which) + at]
}

fn passage_names(plan: Plan) -> List<Text> {
  names =
    plan.playlist().flat_map(which => plan.played(which).passages.map(passage => passage.name))
  told_apart(List.filled_by(names.size, at => own_name(names[at], "Passage {at + 1}")))
}

pub fn passages_before(plan: Plan, which: WhichPiece) -> Int {
  if which == :first { 0 } else { plan.first_piece.passages.size }
}

fn own_name(typed: Str, if_blank: Str) -> Text {
  name = typed.trim()
  if name.is_empty() { if_blank } else { name }
}

pub proof fn no_two_passages_are_called_alike(
  plan: Plan,
  which: WhichPiece,
  at: Size,
  other_which: WhichPiece,
  other: Size,
) {
  require plan.has(which) and at < plan.played(which).passages.size
  require plan.has(other_which) and other < plan.played(other_which).passages.size
  require which != other_which or at != other
  claim if passage_name(plan, which, at) returns first {
    if passage_name(plan, other_which, other) returns second {
      unicode.name_key(first) != unicode.name_key(second)
    }
  }
}

// A passage's name, and which time through it is if it's repeated.
pub fn round_name(plan: Plan, which: WhichPiece, phrase: Phrase) -> Text {
  name = passage_name(plan, which, phrase.passage)
  if plan.played(which).plays[phrase.passage] == 1 { return name }
  "{name} ({["1st", "2nd", "3rd", "4th", "5th", "6th"][phrase.round - 1]} time)"
}

// A name for what's heard. If it ends by saying which phrase, as in "Verse, phrase 2", that's kept
// apart from the words before it, so that a sheet can keep it on one line.
pub data Heard { words: Text, phrase: Text = "" }

pub Heard is fields.Fields

pub fn Heard.text(self) -> Text { @words + @phrase }

pub fn phrase_name(plan: Plan, which: WhichPiece, phrase: Phrase) -> Heard {
  name = round_name(plan, which, phrase)
  if plan.played(which).passages[phrase.passage].phrases.size == 1 {
    Heard { words: name }
  } else {
    Heard { words: "{name}, ", phrase: "phrase {phrase.number}" }
  }
}

// What's heard at some moment, or which silence that's in.
pub fn sounding(wedding: Wedding, plan: Plan, now: Int) -> Text {
  for which in plan.playlist() {
    if music.phrase_at(plan.played(which).phrases, now - plan.first_note(which)) is some(phrase) {
      return phrase_name(plan, which, phrase).text()
    }
  }

  if now < 0 { return "Before the music" }
  if now >= plan.ending { return "The music has ended" }
  if now < plan.break_ends() { "The break" } else { "Before {piece_name(wedding, :hers)}" }
}
