// What takes the floor plan's place while the aisle is being edited.
import icons { Icon }
import ../sketch
import ./reshaper { Reshaper }
import ./sketcher { Sketcher }

pub view DrawingBoard() {
  if sketch.is_open {
    <Sketcher/>
  } else {
    <Reshaper>
      <button class="primary small" on.click={sketch.begin()}>
        <Icon name={icons.pencil}/>"Draw a new aisle"
      </button>
    </Reshaper>
  }
}
