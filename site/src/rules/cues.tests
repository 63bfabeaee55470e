import ./examples
import ./music { Passage }
import ./party { Party, Walker }

// The aisle is 15 m, and everyone takes 30 s over it. Each can follow the one before by 5 s.
fn trio(passages: List<Passage>) -> Wedding {
  names = ["Ann", "Bo", "Cy"]
  party = Party(List.filled_by(3, id => Walker { id, name: names[id], pace: 50, pause: 0 }))
  Wedding { ..examples.blank(), party, music: passages, lead_in: 0 }
}

test "people who enter before the music are counted from each other" {
  wedding = trio([Passage { name: "Air", phrases: [200, 120] }])
  expect for_the_door(wedding, wedding.plan()).map(cue => [cue.time, cue.listen_for, cue.send]) == [
    ["−0:08.0", "No music yet", "8 s before the first note"],
    ["−0:03.0", "No music yet", "5 s after Ann"],
    ["0:02.0", "Air, phrase 1", "2 s after it begins"],
  ]
  expect opening(wedding, wedding.plan())
    == "Begin 8 s after Ann enters. Play the music as written."
}

test "the musician is told of cuts at the start, in the middle and at the end" {
  spare = Passage { name: "Spare", phrases: [900], fewest: 0 }
  wedding = trio([
    Passage { ..spare, name: "Intro" },
    Passage { name: "Air", phrases: [50, 50] },
    spare,
    Passage { name: "Hymn", phrases: [300] },
    Passage { ..spare, name: "Coda" },
  ])
  expect opening(wedding, wedding.plan())
    == "Begin as Ann enters. Leave out Intro. Leave out Spare. Leave out Coda."
  expect for_the_musician(wedding, wedding.plan()).map(cue => [cue.play, cue.entering, cue.then])
    == [
      ["Air", "Ann at 0:00.0, Bo at 0:05.0", "Cut to Hymn"],
      ["Hymn", "Cy at 0:10.0", "End at 0:40.0, as Cy reaches the front"],
    ]
}

test "someone who waits for a clear aisle sees that it's clear" {
  var wedding = trio([Passage { name: "Air", phrases: [900] }])
  wedding.party.update(Walker { id: 2, name: "Cy", waits_for_clear_aisle: true })
  expect for_the_door(wedding, wedding.plan())[2].ahead == "Bo has turned aside"
}
