import ../helpers { example_skipping, one_phrase }

// Its passages begin at 0:00, 0:08, 0:24, 0:32 and 0:56, and it ends at 1:10.
fn canon(skipped: Size) -> Piece { example_skipping(passages: skipped).first_piece }

test "the beginning stays with its passage when another is removed" {
  expect [0, 1, 2, 3, 4].map(removed => canon(2).without_passage(removed).skipped)
    == [1, 1, 2, 2, 2]
  expect (canon(4).without_passage(4).skipped, canon(0).without_passage(0).skipped) == (3, 0)
}

test "the beginning moves with its passage, unless it's the top of the piece" {
  expect [0, 1, 2].map(skipped => canon(skipped).reordered([1, 2, 0, 3, 4]).skipped) == [0, 0, 1]
  expect canon(1).reordered([0, 2, 1, 3, 4]).skipped == 2
}

fn begun_at(time: Int) -> Piece {
  if time == 0 {
    canon(0)
  } else {
    Piece { name: "", music: one_phrase(time) + one_phrase(80), skipped: 1 }
  }
}

test "the nearest passage can be on either side of a time" {
  expect [0, 39, 40, 238, 243, 5000].map(
    time => begun_at(time).marked_afresh(canon(0).music).skipped
  ) == [0, 0, 1, 2, 2, 4]
}

test "a passage that's changed or added leaves the beginning at the same passage" {
  shorter = Passage { name: "Intro", phrases: [75] }
  expect canon(2).with_passage(0, shorter)?.begin_at() == 235
  expect canon(2).with_new_passage().map(it => (it.music.size, it.begin_at())) == some((6, 240))
}
