// The weddings that someone can start from.
import ./aisle { Aisle, Point }
import ./music { Passage }
import ./party { Party, Walker }
import ./piece { Piece }
import ./wedding { OwnMusic, Wedding }

pub table Shape | label: Str {
  straight      | "Straight"
  side_door     | "Side door"
  garden_path   | "Garden path"
}

pub fn Shape.aisle(self) -> Aisle {
  corners: List<(Int, Int)> = match self {
    :straight => [(0, 0), (15_000, 0)]
    :side_door => [(0, 3500), (0, 0), (15_000, 0)]
    :garden_path => [(0, 4000), (4000, 4000), (8000, 1000), (11_000, 0), (19_000, 0)]
  }

  Aisle.through(corners.map(((x, y)) => Point { x, y })) catch _ { panic("a shape has a fault") }
}

// A bride with a long train, and six attendants ahead of her.
pub fn example() -> Wedding {
  Wedding {
    title: "Eleanor & Sam",
    aisle: Shape.side_door.aisle(),
    party: Party([
      Walker { id: 0, name: "Priya", role: "Bridesmaid", pace: 65 },
      Walker { id: 1, name: "Jonah", role: "Bridesman", pace: 70, side: :right },
      Walker { id: 2, name: "Clara", role: "Bridesmaid", pace: 65, train: 400 },
      Walker { id: 3, name: "Maya", role: "Maid of honor", train: 900, pause: 30, side: :right },
      Walker { id: 4, name: "Theo", role: "Ring bearer", pace: 75, pause: 10, side: :right },
      Walker { id: 5, name: "Wren", role: "Flower girl", pace: 55, pause: 30 },
      Walker { id: 6, name: "Eleanor", role: "Bride", pace: 50, train: 3200 },
    ]),
    first_piece: Piece {
      name: "Canon in D",
      music: [
        Passage { name: "Intro", phrases: [80] },
        Passage { name: "First theme", phrases: [80, 80], most: 3 },
        Passage { name: "Bridge", phrases: [80], fewest: 0 },
        Passage { name: "Famous variation", phrases: [80, 80, 80], most: 2 },
        Passage { name: "Cadence", phrases: [80, 60] },
      ],
    },
  }
}

pub fn blank() -> Wedding {
  Wedding {
    title: "",
    aisle: Shape.straight.aisle(),
    party: Party([Walker { id: 0, name: "", role: "Bride", pace: 50 }]),
    first_piece: Piece { name: "", music: [Passage { name: "Theme", phrases: [80, 80], most: 4 }] },
  }
}

// What the last walker's own music is when it's first turned on.
pub fn new_own_music() -> OwnMusic {
  OwnMusic { piece: Piece { name: "", music: [Passage { name: "", phrases: [80, 80], most: 4 }] } }
}

expect Shape.all.map(shape => shape.aisle().length()) == [15_000, 18_500, 20_162]
expect blank().plan().first_piece.leftover() >= 0
