// The parts of the floor plan that stand still.
import ../rules/aisle { Aisle }
import ../rules/shapes { points_text }
import ../rules/vector { Vector }

pub view Scenery(aisle: Aisle) {
  live line = points_text(aisle.points.map(point => point.vector()))
  live first = aisle.legs()[0]
  live last = aisle.last_leg()

  for at, pew in shapes.pews(aisle) key at {
    <polyline class="pew" points={points_text([pew.from, pew.to])}/>
    <circle class="posy" cx={pew.from.x} cy={pew.from.y} r="130"/>
  }
  <Placed at={@last.to} facing={@last.direction()}>
    <path class="dais" d="M -1200 -3600 H 1300 Q 4300 0 1300 3600 H -1200 Z"/>
    <path class="garland" d="M 1950 -800 Q 2750 0 1950 800"/>
    <path class="blossoms" d="M 1950 -800 Q 2750 0 1950 800"/>
  </Placed>
  <polyline class="runner-edge" points={@line}/>
  <polyline class="runner" points={@line}/>
  <circle class="front" cx={@last.to.x} cy={@last.to.y} r="780"/>
  <Placed at={@first.from} facing={@first.direction()}>
    <path class="wall" d="M 0 -2000 V -850 M 0 850 V 2000"/>
    <path class="door" d="M 0 -850 L -700 -1250 M 0 850 L -700 1250"/>
  </Placed>
}

// Its children are drawn as if they were at the origin and faced along the x axis.
view Placed(at: Vector, facing: Vector, children: view()) {
  <g transform="translate({at.x} {at.y}) rotate({facing.y.atan2(facing.x).to_degrees()})">
    children()
  </g>
}
