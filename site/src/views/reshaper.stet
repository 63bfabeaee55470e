// The floor plan with a handle on the door, the front and each corner.
import ../rules/aisle { Aisle, Fault, Point }
import ../rules/shapes { Frame }
import ../rules/vector { Vector }
import ../store
import ./graph_paper { GraphPaper, LegLabels, arrow_direction }
import ./measurements { reshape }
import ./scenery { Scenery }

// A drag changes only this copy of the aisle, which is the last shape that had no fault. It's saved
// when the pointer lifts.
data Drag {
  pointer: Int,
  pressed_at: Vector,
  index: Int,
  from: Vector,
  aisle: Aisle,
  fault: Fault? = none,
}

// Its children go in the bar under the drawing.
pub view Reshaper(children: view()) {
  var drag: Drag? = none

  live shown = @drag?.aisle else store.wedding.aisle
  live frame = shapes.frame_for(store.wedding, 2500.0)
  live step = store.wedding.units.grid_step()

  // Undo, or another tab, may change the aisle in the middle of a drag.
  task drop_stale_drag {
    restart on store.wedding.aisle

    @drag = none
  }

  fn grab(event: PointerEvent, held: Aisle, index: Int) {
    if event.button != 0 or @drag is not none { return }
    pressed_at = Vector { x: event.client_x, y: event.client_y }
    @drag = Drag {
      pointer: event.id,
      pressed_at,
      index,
      from: held.points[index].vector(),
      aisle: held,
    }
  }

  fn follow(event: PointerEvent) {
    held = @drag else return
    moved = Vector { x: event.client_x, y: event.client_y }.minus(held.pressed_at)
    if event.id != held.pointer { return }
    wanted = held.from.plus(moved.times(@frame.scale(event.width, event.height)))
    to = aisle.snap(
      wanted,
      @step,
      held.aisle.points[..held.index]
        + held.aisle.points[held.index + 1..]
        + [Point.near(held.from)],
    )
    @drag = Drag {
      ..held,
      aisle: held.aisle.with_point_moved(held.index, to),
      fault: none,
    } catch fault {
      Drag { ..held, fault }
    }
  }

  fn release(event: PointerEvent) {
    held = @drag else return
    if event.id != held.pointer { return }
    @drag = none
    store.change(it => it.aisle = held.aisle)
  }

  <div class="floor" tabindex="-1" on.keydown.escape={@drag = none}>
    <svg
      class="drafting"
      viewBox="{@frame.left} {@frame.top} {@frame.width} {@frame.height}"
      role="group"
      aria-label="The aisle"
      font-size={@frame.em()}
      on.pointerdown={}
      on.pointermove={follow(event)}
      on.pointerup={release(event)}
      on.pointercancel={@drag = none}
    >
      <GraphPaper frame={@frame}/>
      <Scenery aisle={@shown}/>
      <LegLabels points={@shown.points} em={@frame.em()}/>
      if @drag is none {
        for leg, _ in @shown.legs() key leg {
          bent = @shown.with_corner_in(leg) catch _ { continue }
          <Handle
            class="new-corner"
            at={bent.points[leg + 1]}
            size={@frame.em() * 0.6}
            on.pointerdown={grab(event, bent, leg + 1)}
          >
            "+"
          </Handle>
        }
      }
      for index, point in @shown.points key index {
        <Handle
          at={point}
          size={@frame.em() * 0.9}
          role="button"
          tabindex="0"
          aria-label={@shown.point_name(index)}
          on.pointerdown={grab(event, @shown, index)}
          on.keydown={press(event, index)}
        >
          if index == 0 { "D" } else if index == @shown.points.size - 1 { "F" } else { "{index}" }
        </Handle>
      }
    </svg>
    <div class="floor-bar">
      if @drag?.fault is some(fault) {
        <p class="danger" role="alert">{fault.message}</p>
      } else {
        <p>"Drag the door, the front or a corner. Drag a + to add a bend."</p>
      }
      children()
    </div>
  </div>
}

fn press(event: KeyEvent, index: Int) {
  if event.key is "Delete" | "Backspace" { return reshape(it => it.without_point(index)) }
  direction = arrow_direction(event.key) else return
  event.prevent_default()
  nudge = direction.times(store.wedding.units.grid_step())
  reshape(it => it.with_point_moved(index, Point.near(it.points[index].vector().plus(nudge))))
}

// The outer circle can't be seen, and gives a finger more to aim at.
view Handle(at: Point, size: F64, children: view(), ...g) {
  <g class="handle" transform="translate({at.x} {at.y})" ...>
    <circle class="reach" r={size * 1.7}/>
    <circle class="knob" r={size}/>
    <text>children()</text>
  </g>
}
