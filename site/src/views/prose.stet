// Sentences in which a line never breaks between a figure and its unit, as in "6.7 s".
pub view Prose(words: Str) {
  <span>
    for at, (run, is_figure) in runs(words) key at {
      if is_figure { <span class="figure">{run}</span> } else { {run} }
    }
  </span>
}

// Cuts the words into runs, and says of each whether it's a figure with its unit.
fn runs(words: Str) -> List<(Text, Bool)> {
  parts = words.split(' ').list()
  var found = List<(Text, Bool)>(), plain = "", at = 0
  while at < parts.size {
    if at > 0 { plain.add(" ") }
    if parts[at].to_float() is not none and parts.get(at + 1) is some(next) and is_unit(next) {
      found.push((replace(edit plain, ""), false))
      found.push(("{parts[at]} {next}", true))
      at += 2
    } else {
      plain.add(parts[at])
      at += 1
    }
  }

  found + [(plain, false)]
}

fn is_unit(word: Str) -> Bool { word is "s" | "s." | "s," | "times." }

expect runs("It has 6.7 s left, and 2 songs. Play it 3 times.")
    .filter(run => run.1)
    .map(run => run.0)
  == ["6.7 s", "3 times."]

test "the runs add up to the words" (choices: List<u8>) {
  words = choices.map(choice => ["6.7", "s", "s.", "", "Air"][choice % 5]).join(" ")
  expect runs(words).map(run => run.0).join("") == words
}
