// The list of who walks, with a form for the one that's open.
import icons { Icon }
import ../rules/party { Id, Side, Walker, most_walkers }
import ../rules/units { seconds }
import ../rules/walk { longest_pause, longest_train, quickest, slowest }
import ../rules/wedding { least_gap, most_gap }
import ../store
import ./colors { hue_of }
import ./fields { AmountField, TextField }
import ./order_dialog { OrderDialog }

pub view People() {
  var open: Id? = none
  live walkers = store.wedding.party.walkers

  fn add_person() {
    var party = copy store.wedding.party
    @open = party.add() else return
    store.change(it => it.party = party)
    Window.focus("walker-name")
  }

  <p class="hint">"They walk in this order. Choose someone to set their pace, train and pause."</p>
  <ol class="items" tabindex="-1">
    for at, walker in @walkers {
      <li style.--hue={hue_of(store.wedding.party, at)}>
        <Heading
          at={at}
          walker={walker}
          is_open={@open == walker.id}
          on.toggle={@open = if @open == walker.id { none } else { walker.id }}
        />
        if @open == walker.id { <WalkerForm at={at} walker={walker}/> }
      </li>
    }
  </ol>
  <div class="row">
    <button disabled={@walkers.size == most_walkers} on.click={add_person()}>
      <Icon name={icons.plus}/>"Add a person"
    </button>
    <ChangeOrder/>
  </div>
  <AmountField
    label="Gap between people"
    whose="the procession"
    amount={store.wedding.gap}
    unit={store.wedding.units.length()}
    least={least_gap}
    most={most_gap}
    hint="The least room behind each person, from the end of their train."
    on.set={store.change(it => it.gap = value)}
  />
}

// This is the only way to change the order, so that a stray drag can't.
pub view ChangeOrder() {
  var is_open = false
  live people = store.wedding.party

  <button class="ghost" disabled={@people.walkers.size == 1} on.click={@is_open = true}>
    <Icon name={icons.arrow_up_down}/>"Change the order"
  </button>
  if @is_open {
    <OrderDialog
      key={@people.order()}
      title="The walking order"
      hint="Drag people into order. The last one is timed to the end of the music."
      accept="Agree this order"
      names={List.filled_by(@people.walkers.size, at => @people.name(at))}
      on.accept={
        ids = value.map(at => @people.walkers[at].id)
        store.change(it => it.party.agree_order(ids))
      }
      on.close={@is_open = false}
    />
  }
}

view Heading(at: Int, walker: Walker, is_open: Bool, on.toggle) {
  name = store.wedding.party.name(at)
  units = store.wedding.units

  <button
    class="plain item-heading"
    aria-label="Edit {name}"
    aria-expanded={is_open}
    on.click={on.toggle()}
  >
    <span class="token">"{at + 1}"</span>
    <span class="title">
      <b>{name}</b>
      if walker.role != name { <small>{walker.role}</small> }
    </span>
    <small class="facts">
      {units.pace().show(walker.pace)}
      if walker.train > 0 { " "<br/>"{units.length().show(walker.train)} train" }
    </small>
    <Icon name={icons.chevron_down}/>
  </button>
}

view WalkerForm(at: Int, walker: Walker) {
  live units = store.wedding.units
  live is_last = at == store.wedding.party.walkers.size - 1

  fn update(changed: Walker) { store.change(it => it.party.update(changed)) }

  their_walk = store.plan.walks.get(at) else return
  name = store.wedding.party.name(at)

  <div class="item-form">
    <TextField
      id="walker-name"
      label="Name"
      text={walker.name}
      on.set={update(Walker { ..walker, name: value })}
    />
    <TextField label="Role" text={walker.role} on.set={update(Walker { ..walker, role: value })}/>
    <AmountField
      label="Pace"
      whose={name}
      amount={walker.pace}
      unit={@units.pace()}
      least={slowest}
      most={quickest}
      hint="{seconds(their_walk.reaches_front())} to the front"
      on.set={update(Walker { ..walker, pace: value })}
    />
    <AmountField
      label="Train"
      whose={name}
      amount={walker.train}
      unit={@units.length()}
      least={0}
      most={longest_train}
      hint="On the floor"
      on.set={update(Walker { ..walker, train: value })}
    />
    if @is_last {
      <p class="hint whole">
        "Whoever walks last arrives as the music ends, and stays at the front."
      </p>
    } else {
      <AmountField
        label="Pause at the front"
        whose={name}
        amount={walker.pause}
        unit={:seconds}
        least={0}
        most={longest_pause}
        on.set={update(Walker { ..walker, pause: value })}
      />
      <label>
        "Then turns"
        <select value={walker.side} on.change={update(Walker { ..walker, side: value })}>
          for side in Side.all { <option value={side.name}>"to their {side.name}"</option> }
        </select>
      </label>
    }
    if at > 0 {
      <label class="whole">
        <input
          type="checkbox"
          checked={walker.waits_for_clear_aisle}
          on.change={update(Walker { ..walker, waits_for_clear_aisle: checked })}
        />
        "Waits until the aisle is clear"
      </label>
    }
    if store.plan.walks.size > 1 {
      <button class="ghost small remove" on.click={store.change(it => it.party.remove(walker.id))}>
        <Icon name={icons.user_minus}/>"Remove this person"
      </button>
    }
  </div>
}
