import widgets/toasts
import ../rules/units { Unit }
import ../undoing
import ./entry { EntryInput, entry }
import ./text_box { TextBox }

// A measurement. What's typed is taken when the person leaves the field or presses Enter. If it
// can't be used, the field goes back to what it had, and says why. `objection` can give a reason to
// refuse an amount that's within its limits, which is shown in a toast.
pub view AmountField(
  label: Str,
  whose: Str,
  amount: Int,
  unit: Unit,
  least: Int,
  most: Int,
  hint: Str = "",
  objection: (fn(Int) -> Text?)? = none,
  on.set: Int,
) {
  live field = entry(label, whose)
  live limits = "Enter {unit.number(least)} to {unit.show(most)}."

  task forget_refusal {
    restart on amount, unit

    @field.withdraw()
  }

  fn take_entry(typed: Str) {
    entered = unit.read(typed, least, most) else return @field.refuse(typed, @limits)
    if objection is some(check) and check(entered) is some(reason) {
      toasts.show(reason, kind: :warning)
      return @field.refuse(typed, reason)
    }

    @field.clear()
    on.set(entered)
  }

  <label>
    {label}
    <span class="input">
      <EntryInput
        entry={@field}
        inputmode="decimal"
        aria-label={label}
        text={unit.number(amount)}
        on.enter={take_entry(value)}
      />
      <span>{unit.symbol}</span>
    </span>
    <Note hint={hint} refusal={@limits} is_refused={@field.refused?.reason == @limits}/>
  </label>
}

// What's under a field. It always has room for each of its texts, since a field is often left by
// pressing a button, which mustn't move before it's released. If `refusal` varies, `room_for` lists
// all that it can be.
pub view Note(hint: Str, refusal: Str, is_refused: Bool, room_for: List<Text> = []) {
  <small class="field-note">
    <span class.unseen={is_refused}>{hint}</span>
    if is_refused {
      <span class="danger" role="alert">{refusal}</span>
    } else {
      <span class="unseen">{refusal}</span>
    }
    for text in room_for { <span class="unseen">{text}</span> }
  </small>
}

pub view TextField(label: Str, text: Str, on.set: Text, ...input) {
  <label>
    {label}
    <TextBox
      maxlength="60"
      text={text}
      on.enter={on.set(value.trim())}
      on.undo={undoing.undo()}
      ...
    />
  </label>
}
