import ../helpers {
  bride_alone, chorus, example_skipping, one_phrase, with_chorus, with_first_piece, with_our_song,
}
import ./aisle { Aisle, Point }
import ./examples
import ./party { Party, Walker }
import ./wedding { OwnMusic, Wedding }

// For each piece: its first and last notes, and what's left over before and after its people.
fn outline(plan: Plan) -> List<(Int, Int, Int, Int)> {
  plan.playlist().map(which => {
    played = plan.played(which)
    (plan.first_note(which), plan.last_note(which), played.leftover(), played.plays_on())
  })
}

test "the attendants are in place before the first piece ends, and the bride has her own" {
  plan = with_chorus().plan()
  expect plan.playlist().map(which => plan.played(which).plays) == [[1, 3, 1, 1, 1], [1, 1, 1, 1]]
  expect plan.starts == [80, 160, 240, 320, 480, 560, 1170]
  expect plan.starts[5] + plan.walks[5].settles() == 953
  expect outline(plan) == [(0, 1020, 30, 67), (1070, 1540, 50, 0)]
  expect plan.least_waits == examples.example().plan().least_waits[..6] + [393]
}

test "a slower bride changes her piece, and nothing about the first" {
  var wedding = with_chorus()
  wedding.party.update(Walker { ..wedding.party.walkers[6], pace: 40 })
  (plan, before) = (wedding.plan(), with_chorus().plan())
  expect (plan.played(:hers).plays, plan.starts[6]) == ([1, 2, 0, 1], 1157)
  expect outline(plan) == [outline(before)[0], (1070, 1620, 37, 0)]
  expect (plan.first_piece.plays, plan.starts[..6])
    == (before.first_piece.plays, before.starts[..6])
}

test "attendants who are counted in have the last of them in place on the last note" {
  plan = Wedding { ..with_chorus(), entries: :counted }.plan()
  expect plan.first_piece.plays == [1, 2, 1, 1, 1]
  expect plan.starts == [121, 201, 240, 285, 433, 467, 1010]
  expect outline(plan) == [(0, 860, 71, 0), (910, 1380, 50, 0)]
}

test "she enters sooner into a piece that's too short, or before one that's shorter than her walk" {
  plans = [400, 370, 300].map(length => with_chorus(music: one_phrase(length)).plan())
  expect plans.map(plan => (plan.starts[6], outline(plan)[1]))
    == [(1100, (1070, 1470, -20, 0)), (1070, (1070, 1440, -50, 0)), (1070, (1140, 1440, -120, 0))]
  expect plans.all(plan => outline(plan)[0] == (0, 1020, 30, 67))
}

test "a first piece that's too short starts people early, and takes nothing from hers" {
  plan = with_first_piece(with_chorus(), music: one_phrase(600)).plan()
  expect (plan.starts[0], plan.starts[5] + plan.walks[5].settles()) == (-139, 600)
  expect outline(plan) == [(0, 600, -189, 0), (650, 1120, 50, 0)]
  expect plan.starts[6] == 750
}

test "she waits for someone slow who's further ahead" {
  plan = Wedding {
    ..with_first_piece(with_chorus(), music: one_phrase(800)),
    aisle: Aisle.through([Point { x: 0, y: 0 }, Point { x: 10_000, y: 0 }]),
    party: Party([
      Walker { id: 0, name: "Ann", pace: 20, pause: 0 },
      Walker { id: 1, name: "Bo", pace: 100, pause: 0 },
      Walker { id: 2, name: "Cy", pace: 50 },
    ]),
    gap: 500,
    entries: :counted,
  }.plan()

  expect (plan.starts, plan.played(:hers).plays) == ([190, 686, 1000], [1, 1, 0, 1])
  expect [0, 1].map(at => plan.starts[at] + plan.walks[at].settles()) == [800, 800]
  expect plan.least_waits[1] + plan.least_waits[2] == 610
}

test "with nobody ahead of her, the first piece is as short as it can be" {
  plan = bride_alone(with_chorus()).plan()
  expect (plan.first_piece.plays, plan.starts) == ([1, 1, 0, 1, 1], [770])
  expect outline(plan) == [(0, 620, 570, 0), (670, 1140, 50, 0)]
}

test "the break can be nothing, or two minutes" {
  plans = [0, 1200].map(break_length => {
    Wedding { ..examples.example(), own_music: OwnMusic { piece: chorus(), break_length } }.plan()
  })

  expect plans.map(plan => (plan.first_note(:hers), plan.starts[6])) == [(1020, 1120), (2220, 2320)]
}

test "her piece goes to whoever walks last" {
  // Wren takes 33.7 s, so the Chorus is still played as written.
  var wedding = with_chorus()
  wedding.party.agree_order([0, 1, 2, 3, 4, 6, 5])
  plan = wedding.plan()
  expect (plan.starts[6] - plan.first_note(:hers), plan.ending - plan.starts[6]) == (133, 337)
  expect plan.starts[5] + plan.walks[5].settles() <= plan.last_note(:first)
}

test "her song begins partway through, and nothing about the first piece changes" {
  plans = [0, 4, 5].map(skipped => with_our_song(skipped: skipped).plan())
  expect [0, 4, 5].filter_map(it => with_our_song(skipped: it).piece(:hers)?.begin_at())
    == [0, 1520, 1800]
  expect plans.map(plan => (plan.starts[6], outline(plan)[1]))
    == [(2680, (1070, 3050, 1560, 0)), (1160, (1070, 1530, 40, 0)), (1070, (1260, 1440, -240, 0))]
  expect plans.all(plan => plan.first_piece == plans[0].first_piece)
}

test "the time that's lost by skipping is found in repeats, as far as they're allowed" {
  plans = [1, 2].map(skipped => example_skipping(passages: skipped).plan())
  expect plans.map(plan => plan.first_piece.plays) == [[0, 2, 1, 2, 1], [0, 0, 1, 2, 1]]
  expect plans.map(plan => (plan.starts[0], plan.starts[6], outline(plan)[0]))
    == [(80, 650, (0, 1020, 30, 0)), (-63, 330, (0, 700, -113, 0))]
}

test "skipping in the first piece skips nothing in hers" {
  plan = with_first_piece(with_chorus(), skipped: 1).plan()
  expect plan.playlist().map(which => plan.played(which).plays) == [[0, 2, 1, 2, 1], [1, 1, 1, 1]]
}
