// What helps someone to judge distances while they draw.
import ../rules/aisle { Point, legs_between }
import ../rules/shapes { Frame }
import ../rules/vector { Vector }
import ../store

// The paper runs on past the frame, to fill any shape of window.
pub view GraphPaper(frame: Frame) {
  square = store.wedding.units.square()
  extra = 3.0 * max(frame.width, frame.height)

  <pattern id="squares" width={square} height={square} patternUnits="userSpaceOnUse">
    <path d="M {square} 0 H 0 V {square}"/>
  </pattern>
  <rect
    x={frame.left - extra}
    y={frame.top - extra}
    width={frame.width + 2.0 * extra}
    height={frame.height + 2.0 * extra}
    fill="url(#squares)"
  />
}

pub view LegLabels(points: List<Point>, em: F64) {
  for at, leg in legs_between(points) key at {
    length = points[at].distance_to(points[at + 1])
    if length == 0 { continue }
    outward = leg.direction().turned_right().times(-1.0)
    spot = leg.from.plus(leg.to)
      .times(0.5)
      .plus(outward.times(750.0 + em * (0.8 + 1.4 * outward.x.abs())))
    <text class="leg-length" x={spot.x} y={spot.y}>
      {store.wedding.units.length().show(length)}
    </text>
  }
}

pub table arrow_direction(key: Str) -> Vector? {
  "ArrowLeft"  => Vector { x: -1.0, y: 0.0 }
  "ArrowRight" => Vector { x: 1.0, y: 0.0 }
  "ArrowUp"    => Vector { x: 0.0, y: -1.0 }
  "ArrowDown"  => Vector { x: 0.0, y: 1.0 }
  else         => none
}
