import ./aisle { Aisle, Point }
import ./examples
import ./music { Passage }

// The bride walks alone, and takes 30 s.
fn with_music(passages: List<Passage>) -> Wedding {
  Wedding { ..examples.blank(), music: passages, lead_in: 50 }
}

test "repeats and cuts are spelled out" {
  plan = with_music([
    Passage { name: " ", phrases: [180], most: 2 },
    Passage { name: "Coda", phrases: [400], fewest: 0 },
  ]).plan()
  expect arrangement(plan) == "Play Passage 1 twice. Leave out Coda."
  expect leftover(plan) == "1 s of music is left over, and is heard before the first entry."
}

test "a perfect fit has nothing to report" {
  wedding = with_music([Passage { name: "Air", phrases: [350] }])
  expect arrangement(wedding.plan()) == "Play the music as written."
  expect leftover(wedding.plan()) == "No music is left over."
  expect cautions(wedding, wedding.plan()).is_empty()
}

test "music that's too short says what gives way" {
  tight = with_music([Passage { name: "Air", phrases: [320] }])
  expect leftover(tight.plan()) == "The music is 3 s too short."
  expect cautions(tight, tight.plan())[0].contains("Bride has to enter after only 2 s of it.")
  tiny = with_music([Passage { name: "Air", phrases: [255] }])
  expect cautions(tiny, tiny.plan())[0].contains("enter 4.5 s before the music begins.")
}

test "a row of places across the aisle is pointed out" {
  corners = [(0, 2000), (9000, 2000), (9000, 0), (3000, 0)]
  doubled_back = Aisle.through(corners.map(((x, y)) => Point { x, y }))
  expect places_block_aisle(Wedding { ..examples.example(), aisle: doubled_back })
  expect not places_block_aisle(examples.example())
}

fn example_on(corners: [(Int, Int)]) -> Wedding {
  Wedding { ..examples.example(), aisle: Aisle.through(corners.map(((x, y)) => Point { x, y })) }
}

test "an aisle or a row of places across the line outside the door is pointed out" {
  // Seven people stand 0.9 m apart with 4.5 m of trains, so the line reaches 10.8 m back.
  near = example_on([(0, 0), (2000, 0), (2000, 6000), (-11_400, 6000), (-11_400, -6000)])
  far = example_on([(0, 0), (2000, 0), (2000, 6000), (-11_600, 6000), (-11_600, -6000)])
  beside = example_on([(0, 0), (9000, 0), (9000, 2000), (-3000, 2000)])
  expect scene.line_length(near.plan()) == 10_800.0
  expect [near, far, beside].map(it => line_is_crossed(it, it.plan())) == [true, false, true]
  expect cautions(beside, beside.plan()).any(it => it.starts_with("The line that waits outside"))
}

test "none of the stock shapes crosses anything" {
  for shape in examples.Shape.all {
    wedding = Wedding { ..examples.example(), aisle: shape.aisle() }
    expect not places_block_aisle(wedding) and not line_is_crossed(wedding, wedding.plan())
  }
}

test "every number of repeats is spelled out" {
  words = [2, 3, 4, 5, 6].map(count => {
    arrangement(
      with_music([Passage { name: "Air", phrases: [350], fewest: count, most: count }]).plan()
    )
  })

  expect words == ["twice", "3 times", "4 times", "5 times", "6 times"].map(it => "Play Air {it}.")
}

test "being counted in is pointed out only to someone who asked for phrases" {
  // The only phrase begins before the lead-in is over, so nobody can wait for one.
  asked = Wedding { ..examples.example(), music: [Passage { name: "Air", phrases: [3000] }] }
  chosen = Wedding { ..asked, entries: :counted }
  expect cautions(asked, asked.plan()).map(it => it.contains("so they’re counted in")) == [true]
  expect cautions(chosen, chosen.plan()).is_empty()
}
