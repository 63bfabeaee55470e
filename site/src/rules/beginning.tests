import ./examples

// Its passages begin at 0:00, 0:08, 0:24, 0:32 and 0:56, and it ends at 1:10.
fn canon() -> Music { examples.example().first_piece.music }

fn answer(typed: Str) -> Text {
  skipped = read(canon(), typed) catch refusal { return refusal.reason() }
  "{skipped}"
}

test answer {
  ""       => "0"
  " "      => "0"
  "0:00"   => "0"
  "0:08"   => "1"
  "24"     => "2"
  "0:56.0" => "4"
  "0:07.9" => "0:07.9 is partway through a passage, and only whole ones are played. Try 0:00.0 or 0:08.0."
  "0:16"   => "0:16.0 is partway through a passage, and only whole ones are played. Try 0:08.0 or 0:24.0."
  "1:09.9" => "1:09.9 is partway through a passage, and only whole ones are played. Try 0:56.0."
  "1:10"   => "The piece ends at 1:10.0. Enter an earlier time."
  "5:00"   => "The piece ends at 1:10.0. Enter an earlier time."
  "-3"     => "Enter a time from 0:00 on, such as 2:32 or 152."
  "soon"   => "Enter a time from 0:00 on, such as 2:32 or 152."
}
