// A blank floor, on which a new aisle is drawn a point at a time.
import ../rules/aisle { Aisle, Point }
import ../rules/shapes { Frame, points_text }
import ../sketch
import ../store
import ./graph_paper { GraphPaper, LegLabels, arrow_direction }

const sheet = Frame { left: 0.0, top: 0.0, width: 28_000.0, height: 16_000.0 }
const pen_start = Point { x: 4000, y: 8000 }

// The old aisle stays until the new one is finished.
pub view Sketcher() {
  var hovered: Point? = none

  live preview = if @hovered is some(next) { sketch.points + [next] } else { sketch.points }

  fn point_under(event: PointerEvent) -> Point {
    position = sheet.position_at(event.x, event.y, event.width, event.height)
    aisle.snap(position, store.wedding.units.grid_step(), sketch.points)
  }

  // A second click on the last point, as in a double click, finishes the aisle.
  fn place(point: Point) {
    if sketch.points.last() == point { finish() } else { sketch.place(point) }
  }

  fn press(event: KeyEvent) {
    pen = @hovered else sketch.points.last() else pen_start
    if event.key == "Enter" {
      place(pen)
    } else {
      direction = arrow_direction(event.key) else return
      @hovered = Point.near(pen.vector().plus(direction.times(store.wedding.units.square())))
    }

    event.prevent_default()
  }

  fn finish() {
    drawn = Aisle.through(sketch.points) catch _ { return }
    store.change(it => it.aisle = drawn)
    sketch.close()
  }

  <div class="floor" on.keydown.escape={sketch.close()}>
    <svg
      class="drafting"
      viewBox="0 0 {sheet.width} {sheet.height}"
      role="button"
      tabindex="0"
      autofocus
      aria-label="A blank floor. The arrow keys move the pen, and Enter places a point."
      on.keydown={press(event)}
      font-size={sheet.em()}
      on.pointermove={@hovered = point_under(event)}
      on.pointerleave={@hovered = none}
      on.click={place(point_under(event))}
    >
      <GraphPaper frame={sheet}/>
      <polyline class="preview" points={points_text(@preview.map(point => point.vector()))}/>
      <polyline class="drawn" points={points_text(sketch.points.map(point => point.vector()))}/>
      for at, point in @preview key at { <circle cx={point.x} cy={point.y} r="200"/> }
      <LegLabels points={@preview} em={sheet.em()}/>
    </svg>
    <div class="floor-bar">
      if sketch.refusal is some(fault) {
        <p class="danger" role="alert">{fault.message}</p>
      } else if sketch.points.is_empty() {
        <p>"Click where the door is."</p>
      } else {
        <p>"Click each corner, and then the front."</p>
      }
      <button class="ghost small" disabled={sketch.points.is_empty()} on.click={sketch.take_back()}>
        "Take back"
      </button>
      <button class="small" on.click={sketch.close()}>"Cancel"</button>
      <button class="primary small" disabled={sketch.points.size < 2} on.click={finish()}>
        "Finish"
      </button>
    </div>
  </div>
}
