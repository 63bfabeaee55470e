// A blank floor, on which a new aisle is drawn a point at a time.
import ../rules/aisle { Aisle, Fault, Point, fault_in }
import ../rules/shapes { Frame, points_text }
import ../store
import ./graph_paper { GraphPaper, LegLabels, arrow_direction }

const sheet = Frame { left: 0.0, top: 0.0, width: 28_000.0, height: 16_000.0 }
const pen_start = Point { x: 4000, y: 8000 }

// The old aisle stays until the new one is finished.
pub view Sketcher(on.close) {
  var points = List<Point>()
  var hovered: Point? = none
  var refusal: Fault? = none

  live preview = if @hovered is some(next) { @points + [next] } else { @points }

  fn point_under(event: PointerEvent) -> Point {
    position = sheet.position_at(event.x, event.y, event.width, event.height)
    aisle.snap(position, store.wedding.units.grid_step(), @points)
  }

  // A second click on the last point, as in a double click, finishes the aisle.
  fn place(point: Point) {
    if @points.last() == point { return finish() }
    @refusal = if @points.is_empty() { none } else { fault_in(@points + [point]) }
    if @refusal is none { @points.push(point) }
  }

  fn press(event: KeyEvent) {
    pen = @hovered else @points.last() else pen_start
    if event.key == "Enter" {
      place(pen)
    } else {
      direction = arrow_direction(event.key) else return
      @hovered = Point.near(pen.vector().plus(direction.times(store.wedding.units.square())))
    }

    event.prevent_default()
  }

  fn take_back() {
    _ = @points.pop()
    @refusal = none
  }

  fn finish() {
    drawn = Aisle.through(@points) catch _ { return }
    store.change(it => it.aisle = drawn)
    on.close()
  }

  <div class="floor" on.keydown.escape={on.close()}>
    <svg
      class="drafting"
      viewBox="0 0 {sheet.width} {sheet.height}"
      role="button"
      tabindex="0"
      autofocus
      aria-label="A blank floor. The arrow keys move the pen, and Enter places a point."
      on.keydown={press(event)}
      font-size={sheet.em()}
      on.pointermove={@hovered = point_under(event)}
      on.pointerleave={@hovered = none}
      on.click={place(point_under(event))}
    >
      <GraphPaper frame={sheet}/>
      <polyline class="preview" points={points_text(@preview.map(point => point.vector()))}/>
      <polyline class="drawn" points={points_text(@points.map(point => point.vector()))}/>
      for at, point in @preview key at { <circle cx={point.x} cy={point.y} r="200"/> }
      <LegLabels points={@preview} em={sheet.em()}/>
    </svg>
    <div class="floor-bar">
      if @refusal is some(fault) {
        <p class="danger" role="alert">{fault.message}</p>
      } else if @points.is_empty() {
        <p>"Click where the door is."</p>
      } else {
        <p>"Click each corner, and then the front."</p>
      }
      <button class="ghost small" disabled={@points.is_empty()} on.click={take_back()}>
        "Take back"
      </button>
      <button class="small" on.click={on.close()}>"Cancel"</button>
      <button class="primary small" disabled={@points.size < 2} on.click={finish()}>
        "Finish"
      </button>
    </div>
  </div>
}
