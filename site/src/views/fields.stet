import ../rules/units { Unit }
import ../undoing
import ./refusal { Reason, last_refusal }
import ./text_box { TextBox }

// A field that can refuse what's typed. That's passed to `read` when the person leaves the field or
// presses Enter. If it can't be used, the field says why and goes back to `text`, unless it
// `keeps_refused` to be mended. The reason goes when `in_use` changes.
//
// The note under it always has room for each of `reasons`, since a field is often left by pressing
// a button, which mustn't move before it's released.
pub view CheckedField<T: Owned + Copy, InUse: Owned + Copy + Equal>(
  label: Str,
  whose: Str,
  in_use: InUse,
  text: Str,
  read: fn(Str) -> T fails Reason,
  reasons: List<Text>,
  hint: Str = "",
  unit: Unit? = none,
  keeps_refused: Bool = false,
  on.set: T,
) {
  live last = last_refusal(label, whose)
  live preface = if keeps_refused { "Not used yet. " } else { "" }

  task forget_refusal {
    restart on in_use

    @last.withdraw()
  }

  fn use(typed: Str) {
    chosen = read(typed) catch reason { return @last.refuse(typed, reason) }
    @last.clear()
    on.set(chosen)
  }

  // Ctrl+Z takes back a refusal by itself, since that never changed the plan.
  fn undo() {
    if @last.refused is none { undoing.undo() } else { @last.clear() }
  }

  <label>
    {label}
    <WithUnit unit={unit}>
      <TextBox
        inputmode={if unit is not none { "decimal" }}
        aria-label={label}
        aria-invalid={@last.refused is not none}
        text={if keeps_refused and @last.refused is some(refused) { refused.typed } else { text }}
        on.keydown={@last.press(event)}
        on.keyup={@last.release()}
        on.enter={use(value)}
        on.undo={undo()}
      />
    </WithUnit>
    <small class="field-note">
      if @last.refused?.reason is some(reason) and not reason.is_toast {
        <span class="unseen">{hint}</span>
        <span class="danger" role="alert">"{@preface}{reason.words}"</span>
      } else {
        <span>{hint}</span>
      }
      for words in reasons { <span class="unseen">"{@preface}{words}"</span> }
    </small>
  </label>
}

view WithUnit(unit: Unit?, children: view()) {
  if unit is some(shown) {
    <span class="input">children()<span>{shown.symbol}</span></span>
  } else {
    children()
  }
}

// A measurement. `objection` can give a reason to refuse an amount that's within its limits.
pub view AmountField(
  label: Str,
  whose: Str,
  amount: Int,
  unit: Unit,
  least: Int,
  most: Int,
  hint: Str = "",
  objection: (fn(Int) -> Text?)? = none,
  on.set: Int,
) {
  live limits = "Enter {unit.number(least)} to {unit.show(most)}."

  fn read(typed: Str) -> Int {
    chosen = unit.read(typed, least, most) else fail Reason { words: @limits }
    if objection is some(check) and check(chosen) is some(words) {
      fail Reason { words, is_toast: true }
    }

    chosen
  }

  <CheckedField
    label={label}
    whose={whose}
    in_use={(amount, unit)}
    text={unit.number(amount)}
    read={typed => read(typed)}
    reasons={[@limits]}
    hint={hint}
    unit={unit}
    on.set={on.set(value)}
  />
}

pub view TextField(label: Str, text: Str, on.set: Text, ...input) {
  <label>
    {label}
    <TextBox
      maxlength="60"
      text={text}
      on.enter={on.set(value.trim())}
      on.undo={undoing.undo()}
      ...
    />
  </label>
}
