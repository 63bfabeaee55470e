import ../helpers { one_phrase, with_chorus }
import ./music { Passage }

test "passages are told apart across the pieces, and so are the pieces" {
  intro = Passage { name: "Intro", phrases: [60] }
  var wedding = with_chorus(music: some([intro, Passage { ..intro, name: "" }]))
  plan = wedding.plan()
  expect WhichPiece.all.flat_map(which => [0, 1].map(at => passage_name(plan, which, at)))
    == ["Intro #1", "First theme", "Intro #2", "Passage 7"]
  wedding.first_piece.name = "bridal chorus"
  expect WhichPiece.all.map(it => piece_name(wedding, it))
    == ["bridal chorus #1", "Bridal Chorus #2"]
  wedding.first_piece.name = " "
  expect WhichPiece.all.map(it => piece_name(wedding, it)) == ["Piece 1", "Bridal Chorus"]
}

test "what's sounding goes through both pieces and the silence between them" {
  wedding = with_chorus(music: one_phrase(300))
  plan = wedding.plan()
  expect [1019, 1020, 1069, 1070, 1139, 1140, 1439, 1440].map(now => sounding(wedding, plan, now))
    == [
      "Cadence, phrase 2",
      "The break",
      "The break",
      "Before Bridal Chorus",
      "Before Bridal Chorus",
      "Air",
      "Air",
      "The music has ended",
    ]
}
