fn party(sides: [Side]) -> Party {
  Party(List.filled_by(sides.size, id => Walker { id, name: "", side: sides[id] }))
}

test "each side fills from its far end, and the last walker stays at the front" {
  walks = party([:left, :right, :left, :left, :left]).walks(9000, 2000, false)
  expect walks.map(walk => walk.aside) == [3000, 1400, 2200, 1400, 0]
}

test "waiting for a clear aisle is passed on, and leaves the gap as it was entered" {
  var two = party([:left, :left])
  two.update(Walker { id: 1, name: "", waits_for_clear_aisle: true })
  expect two.walks(9000, 2000, false).map(walk => (walk.gap, walk.waits_for_clear_aisle))
    == [(2000, false), (2000, true)]
}

test "a new attendant goes ahead of the last walker, on the emptier side" {
  var three = party([:left, :left, :right])
  three.remove(0)
  expect three.add() == 0
  expect three.order() == [1, 0, 2]
  expect three.walkers[1].side == :right
}

test "a party has from 1 to 30 people" {
  var alone = party([:left]), full = party(List.filled(30, Side.left))
  alone.remove(0)
  expect alone.order() == [0]
  expect full.add() is none
  expect full.walks(9000, 2000, false)[0].aside == 23_800
}

test "an order that's out of date loses nobody" {
  var three = party([:left, :left, :left])
  three.agree_order([2, 0, 1])
  expect three.order() == [2, 0, 1]
  three.agree_order([1, 7, 2])
  expect three.order() == [0, 1, 2]
}

test "someone with no name is called by their role or their place in the order" {
  named = Party([
    Walker { id: 5, name: " Ada ", role: "Sister" },
    Walker { id: 6, name: " ", role: "Sister" },
    Walker { id: 7, name: "" },
  ])
  expect [0, 1, 2].map(at => named.name(at)) == ["Ada", "Sister", "Walker 3"]
}

type Seat = Int where 0 <= it <= 5
type Step = add | remove(Seat) | rename(Seat) | move_to_front(Seat)

test "the party follows a plain list of names through any changes" (steps: List<Step>) {
  var people = Party([Walker { id: 3, name: "Bride" }]), names: List<Text> = ["Bride"]
  for number, step in steps {
    name = "Guest {number}"
    match step {
      :add => if people.add() is some(id) {
        people.update(Walker { id, name })
        names.insert(names.size - 1, name)
      }
      :remove(seat) => {
        people.remove(people.walkers[seat % names.size].id)
        if names.size > 1 { _ = names.remove(seat % names.size) }
      }
      :rename(seat) => {
        people.update(Walker { ..people.walkers[seat % names.size], name })
        names[seat % names.size] = name
      }
      :move_to_front(seat) => {
        var ids = people.order()
        ids.insert(0, ids.remove(seat % names.size))
        people.agree_order(ids)
        names.insert(0, names.remove(seat % names.size))
      }
    }

    expect people.walkers.map(walker => walker.name) == names
  }
}

test "a saved party in which two people share an id can't be read" {
  saved = json.encode(party([:left, :right]))
  expect json.try_decode<Party>(saved) is not none
  expect json.try_decode<Party>(saved.replace(`"id":1`, `"id":0`)) is none
}
