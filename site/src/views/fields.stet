import ../rules/units { Unit }

// A measurement. What's typed is taken when the person leaves the field or presses Enter. If it
// can't be used, the field goes back to what it had, and says why.
pub view AmountField(
  label: Str,
  amount: Int,
  unit: Unit,
  least: Int,
  most: Int,
  hint: Str = "",
  on.set: Int,
) {
  var is_refused = false

  task forget_refusal {
    restart on amount, unit

    @is_refused = false
  }

  fn take_entry(typed: Str) {
    entered = unit.read(typed, least, most)
    @is_refused = entered is none
    if entered is some(new_amount) { on.set(new_amount) }
  }

  <label>
    {label}
    <span class="input">
      <input
        inputmode="decimal"
        aria-label={label}
        aria-invalid={@is_refused}
        value={unit.number(amount)}
        on.change={take_entry(value)}
      />
      <span>{unit.symbol}</span>
    </span>
    <Note
      hint={hint}
      refusal="Enter {unit.number(least)} to {unit.show(most)}."
      is_refused={@is_refused}
    />
  </label>
}

// What's under a field. It always has room for each of its texts, since a field is often left by
// pressing a button, which mustn't move before it's released. If `refusal` varies, `room_for` lists
// all that it can be.
pub view Note(hint: Str, refusal: Str, is_refused: Bool, room_for: List<Text> = []) {
  <small class="field-note">
    <span class.unseen={is_refused}>{hint}</span>
    if is_refused {
      <span class="danger" role="alert">{refusal}</span>
    } else {
      <span class="unseen">{refusal}</span>
    }
    for text in room_for { <span class="unseen">{text}</span> }
  </small>
}

pub view TextField(label: Str, text: Str, on.set: Text, ...input) {
  <label>{label}<input maxlength="60" value={text} on.change={on.set(value.trim())} .../></label>
}
