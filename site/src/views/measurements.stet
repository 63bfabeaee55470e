// The aisle in numbers, for someone who has a tape measure.
import icons { Icon }
import widgets/toasts
import ../rules/aisle { Aisle, Fault, lengths_between, longest_aisle, shortest_leg }
import ../rules/examples { Shape }
import ../rules/units { Units }
import ../store
import ./fields { AmountField }

// Changes the aisle, or says why it can't have that shape.
pub fn reshape(make_change: fn(Aisle) -> Aisle fails Fault) {
  changed = make_change(store.wedding.aisle) catch fault {
    return toasts.show(fault.message, kind: :warning)
  }

  store.change(it => it.aisle = changed)
}

fn fault_with_leg(aisle: Aisle, at: Int, length: Int) -> Text? {
  _ = aisle.with_leg_length(at, length) catch fault { return fault.message }
  none
}

pub view Measurements() {
  live current = store.wedding.aisle
  live unit = store.wedding.units.length()

  <p class="total">"From the door to the front: " <b>{@unit.show(@current.length())}</b></p>
  for at, length in lengths_between(@current.points) key at {
    <div class="leg">
      <AmountField
        label="{@current.point_name(at)} to {@current.point_name(at + 1).lower_ascii()}"
        whose="the aisle"
        amount={length}
        unit={@unit}
        least={shortest_leg}
        most={longest_aisle}
        objection={fault_with_leg(@current, at, _)}
        on.set={reshape(it => it.with_leg_length(at, value))}
      />
      <button
        class="ghost icon"
        aria-label="Add a corner after {@current.point_name(at).lower_ascii()}"
        data-tip="Add a corner here"
        on.click={reshape(it => it.with_corner_in(at))}
      >
        <Icon name={icons.plus}/>
      </button>
      if at + 2 < @current.points.size {
        <button
          class="ghost icon"
          aria-label="Remove corner {at + 1}"
          data-tip="Remove corner {at + 1}"
          on.click={reshape(it => it.without_point(at + 1))}
        >
          <Icon name={icons.trash_2}/>
        </button>
      }
    </div>
  }
  <fieldset>
    <legend>"Or start from a shape"</legend>
    <div class="row">
      for shape in Shape.all {
        <button class="small" on.click={store.change(it => it.aisle = shape.aisle())}>
          {shape.label}
        </button>
      }
    </div>
  </fieldset>
  <label>
    "Measure in"
    <select value={store.wedding.units} on.change={store.change(it => it.units = value)}>
      for choice in Units.all {
        <option value={choice.name}>{choice.length().name}</option>
      }
    </select>
  </label>
}
