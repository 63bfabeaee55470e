import ./examples

// Its passages begin at 0:00, 0:08, 0:24, 0:32 and 0:56, and it ends at 1:10.
fn canon() -> Music { examples.example().first_piece.music }

fn answer(typed: Str) -> Text {
  skipped = read(canon(), typed) catch refusal { return refusal.reason() }
  "{skipped}"
}

test answer {
  ""       => "0"
  " "      => "0"
  "0:00"   => "0"
  "0:08"   => "1"
  "24"     => "2"
  "0:56.0" => "4"
  "0:07.9" => "0:07.9 is partway through a passage, and only whole ones are played. Try 0:00.0 or 0:08.0."
  "0:16"   => "0:16.0 is partway through a passage, and only whole ones are played. Try 0:08.0 or 0:24.0."
  "1:09.9" => "1:09.9 is partway through a passage, and only whole ones are played. Try 0:56.0."
  "1:10"   => "The piece ends at 1:10.0. Enter an earlier time."
  "5:00"   => "The piece ends at 1:10.0. Enter an earlier time."
  "-3"     => "Enter a time from 0:00 on, such as 2:32 or 152."
  "soon"   => "Enter a time from 0:00 on, such as 2:32 or 152."
}

test "the beginning stays with its passage when another is removed" {
  expect [0, 1, 2, 3, 4].map(removed => after_removal(canon(), 2, removed)) == [1, 1, 2, 2, 2]
  expect (after_removal(canon(), 4, 4), after_removal(canon(), 0, 0)) == (3, 0)
}

test "the beginning moves with its passage, unless it's the top of the piece" {
  expect [0, 1, 2].map(skipped => after_reorder(skipped, [1, 2, 0])) == [0, 0, 1]
  expect after_reorder(1, [0, 2, 1]) == 2
}

test "the nearest passage can be on either side of a time" {
  expect [0, 39, 40, 238, 243, 5000].map(time => nearest(canon(), time)) == [0, 0, 1, 2, 2, 4]
}
