// The procession from above, at one moment.
import extra/zoomable { Zoomable }
import ../rules/route { Route }
import ../rules/scene { Figure }
import ../rules/shapes { points_text, whole }
import ../store
import ./colors { hue_of }
import ./scenery { Scenery }

pub view Floor(now: F64) {
  live frame = shapes.frame_for(store.wedding, 800.0)
  live figures = scene.figures(store.plan, now)
  live routes = store.wedding.party.walkers.map(walker => Route(store.wedding.aisle, walker.side))

  <div class="floor">
    <Zoomable label="Floor plan" fills>
      <svg
        viewBox="{@frame.left} {@frame.top} {@frame.width} {@frame.height}"
        role="img"
        aria-label="The procession from above"
        font-size={@frame.em()}
      >
        <Scenery aisle={store.wedding.aisle}/>
        for at, place in shapes.places(store.wedding) key at {
          <circle class="place" cx={place.x} cy={place.y} r="300"/>
        }
        for at, figure in @figures key at {
          if figure.room is some(room) and figure.stage is :walking | :arrived {
            // A gap that reaches past the front turns aside with the person who's ahead.
            <Room route={@routes[at - 1]} from={figure.feet} length={room}/>
          }
        }
        for at, figure in @figures key at {
          <Person at={at} figure={figure} route={@routes[at]} em={@frame.em()}/>
        }
      </svg>
    </Zoomable>
  </div>
}

// A tape measure from someone's feet to the end of the train ahead.
view Room(route: Route, from: F64, length: F64) {
  label = route.position(from + length / 2.0)

  <g class="room">
    <polyline points={points_text(route.stretch(from, from + length))}/>
    <text x={label.x} y={label.y}>{store.wedding.units.length().show_roughly(whole(length))}</text>
  </g>
}

view Person(at: Int, figure: Figure, route: Route, em: F64) {
  feet = route.position(figure.feet)
  toward_guests = store.wedding.aisle.last_leg().direction().times(-1.0)
  facing = if figure.stage == :in_place { toward_guests } else { route.heading(figure.feet) }
  bouquet = feet.plus(facing.times(330.0))

  // The line outside the door fades into the distance.
  <g
    class="person"
    class.finale={at == store.plan.walks.size - 1}
    style.--hue={hue_of(store.wedding.party, at)}
    opacity={(1.0 + (figure.feet + 900.0) / 2400.0).clamp(0.0, 1.0)}
  >
    if figure.tail < figure.feet {
      <polygon
        class="train"
        points={points_text(shapes.train_outline(route, figure.tail, figure.feet))}
      />
      <polyline class="seam" points={points_text(route.stretch(figure.tail, figure.feet))}/>
    }
    <circle class="bouquet" cx={bouquet.x} cy={bouquet.y} r="130"/>
    <circle class="body" cx={whole(feet.x)} cy={whole(feet.y)} r="330"/>
    <text class="number" x={feet.x} y={feet.y}>"{at + 1}"</text>
    if figure.stage != :waiting {
      <Name at={at} figure={figure} route={route} em={em}/>
    }
  </g>
}

// A name is on the walker's left in the aisle, and behind the row of places from the front on.
view Name(at: Int, figure: Figure, route: Route, em: F64) {
  (outward, reach) = if figure.stage == :walking {
    (route.heading(figure.feet).turned_right().times(-1.0), 800.0)
  } else {
    (store.wedding.aisle.last_leg().direction(), 500.0)
  }

  spot = route.position(figure.feet).plus(outward.times(reach + em * 0.7 * outward.y.abs()))

  <text
    class="name"
    class.after={outward.x > 0.5}
    class.before={outward.x < -0.5}
    x={spot.x}
    y={spot.y}
  >
    {store.wedding.party.name(at)}
  </text>
}
