// What takes the floor plan's place while the aisle is being edited.
import icons { Icon }
import ./reshaper { Reshaper }
import ./sketcher { Sketcher }

pub view DrawingBoard() {
  var is_sketching = false

  if @is_sketching {
    <Sketcher on.close={@is_sketching = false}/>
  } else {
    <Reshaper>
      <button class="primary small" on.click={@is_sketching = true}>
        <Icon name={icons.pencil}/>"Draw a new aisle"
      </button>
    </Reshaper>
  }
}
