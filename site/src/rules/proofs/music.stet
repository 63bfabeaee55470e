part of music

// Picking out the phrases that are numbered 1 finds each time through each passage, and only once.
pub proof fn first_phrases_are_numbered_one(passages: [Passage], plays: [Plays], heard: [Phrase]) {
  require plays.size == passages.size and written(heard) == score(passages, plays)
  claim written(heard.filter(phrase => phrase.number == 1)) == first_phrases(passages, plays)

  prove written(heard.filter(phrase => phrase.number == 1))
    == written(heard).filter(it => it.2 == 1)

  firsts_of_passages(passages, plays, passages.size)
}

proof fn firsts_of_passages(passages: [Passage], plays: [Plays], count: Int) {
  require plays.size == passages.size and 0 <= count <= passages.size
  claim range_list(0, count)
      .flat_map(at => rounds_of(passages[at].phrases, at, plays[at]))
      .filter(it => it.2 == 1)
    == range_list(0, count).flat_map(
      at => range_list(0, plays[at]).map(done => (at, done + 1, 1, Int(passages[at].phrases[0])))
    )

  if count > 0 {
    firsts_of_passages(passages, plays, count - 1)
    firsts_of_rounds(passages[count - 1].phrases, count - 1, plays[count - 1])
  }
}

proof fn firsts_of_rounds(lengths: [PhraseLength], passage: Int, count: Int) {
  require lengths.size >= 1 and count >= 0
  claim rounds_of(lengths, passage, count).filter(it => it.2 == 1)
    == range_list(0, count).map(done => (passage, done + 1, 1, Int(lengths[0])))

  if count > 0 {
    firsts_of_rounds(lengths, passage, count - 1)
    spec round = round_of(lengths, passage, count)
    prove round == [round[0]] + round[1..]
    prove round[1..].filter(it => it.2 == 1).size == 0
  }
}

proof fn starts_add_up(heard: [Phrase], ending: Int) {
  require is_unbroken(heard, ending)
  claim every at, phrase in heard { phrase.start == written(heard)[..at].sum(line => line.3) }
  claim every later in 0..heard.size {
    every earlier in 0..later { heard[earlier].start <= heard[later].start }
  }
}
