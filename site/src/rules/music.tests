const opening = Passage { name: "Opening", phrases: [40] }
const theme = Passage { name: "Theme", phrases: [80, 70], most: 3 }
const bridge = Passage { name: "Bridge", phrases: [55], fewest: 0 }
const piece: List<Passage> = [opening, theme, bridge]

test "the arrangements are every mix of the marked repeats and cuts" {
  expect arrangements(piece, 0)
    == [[1, 1, 0], [1, 1, 1], [1, 2, 0], [1, 2, 1], [1, 3, 0], [1, 3, 1]]
  expect arrangements([opening], 0) == [[1]]
}

test "a skipped passage is in no arrangement, however it's marked" {
  expect arrangements(piece, 2) == [[0, 0, 0], [0, 0, 1]]
  expect [0, 1, 2].map(it => longest_arrangement(piece, it)) == [[1, 3, 1], [0, 3, 1], [0, 0, 1]]
}

test "a repeat is heard in full, and a cut not at all" {
  expect perform(piece, [1, 2, 0]).map(it => (it.passage, it.round, it.number, it.start))
    == [(0, 1, 1, 0), (1, 1, 1, 40), (1, 1, 2, 120), (1, 2, 1, 190), (1, 2, 2, 270)]
  expect running_time(piece, [1, 2, 0]) == 340
  expect change_count([1, 3, 0]) == 3
}

test "what's heard is whole passages in their order, with no gaps" (parts: List<(Passage, Plays)>) {
  (passages, plays) = (parts.map(part => part.0), parts.map(part => part.1))
  heard = perform(passages, plays)
  expect heard.map(phrase => phrase.length) == parts.flat_map(
    ((passage, count)) => List.filled(count, passage.phrases)
      .flat_map(phrases => phrases.map(length => Int(length)))
  )
  for at, phrase in heard { expect phrase.start == heard[..at].sum(it => it.length) }
  expect heard.sum(phrase => phrase.length) == running_time(passages, plays)
}

test "a phrase sounds from its start until the next one's" {
  heard = perform(piece, [1, 1, 0])
  expect [-1, 0, 39, 40, 189, 190].map(now => phrase_at(heard, now)?.start)
    == [none, some(0), some(0), some(40), some(120), none]
}

test "music with too many arrangements to try is refused" {
  expect Music.of(List.filled(12, bridge)) is not none
  expect Music.of(List.filled(13, bridge)) is none
}
