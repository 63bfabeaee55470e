// The answer, above everything else.
import icons { Icon }
import ../rules/piece { WhichPiece }
import ../rules/planner { PiecePlan }
import ../rules/summary
import ../rules/units { clock, seconds }
import ../store
import ./prose { Prose }

pub view Verdict() {
  live plan = store.plan
  live last = @plan.walks.size - 1

  <section class="verdict" aria-label="The plan">
    <div class="words">
      <h2>"{store.wedding.party.name(@last)} reaches the front on the last note"</h2>
      if not @plan.has_own_music() { <Words which={:first}/> }
    </div>
    if @plan.has_own_music() {
      <FirstPiece/>
      <OwnPiece/>
    } else {
      <dl>
        <Time label="First entry" time={@plan.starts[0]}/>
        <Time label="Last entry" time={@plan.starts[@last]}/>
        <Time label="Music ends" time={@plan.ending}/>
        <Leftover played={@plan.first_piece}/>
      </dl>
    }
  </section>
  for caution in summary.cautions(store.wedding, @plan) {
    <p class="alert warning" role="alert">
      <Icon name={icons.triangle_alert}/><Prose words={caution}/>
    </p>
  }
}

view FirstPiece() {
  live played = store.plan.first_piece

  <div class="piece">
    <div class="words"><Words which={:first}/></div>
    <dl>
      if store.plan.first_to_enter(:first) is not none {
        <Time label="First entry" time={@played.starts[0]}/>
        <Time label="All in place" time={@played.ending - @played.plays_on()}/>
      }
      <Time label="Ends" time={@played.ending}/>
      <Leftover played={@played}/>
    </dl>
  </div>
}

view OwnPiece() {
  live plan = store.plan

  own = @plan.own_music else return

  <div class="piece">
    <div class="words"><Words which={:hers}/></div>
    <dl>
      <Time label="Begins" time={own.first_note}/>
      <Time label="Last entry" time={@plan.starts[@plan.walks.size - 1]}/>
      <Time label="Ends" time={@plan.ending}/>
      <Leftover played={own.played}/>
    </dl>
  </div>
}

// With two pieces the leftover comes first, since it says which piece this is.
view Words(which: WhichPiece) {
  live repeats = summary.arrangement(store.plan, which)
  live leftover = summary.leftover(store.wedding, store.plan, which)

  <p role="status">
    <Prose
      words={
        if store.plan.has_own_music() { "{@leftover} {@repeats}" } else { "{@repeats} {@leftover}" }
      }
    />
  </p>
}

view Time(label: Str, time: Int) {
  <div><dt>{label}</dt><dd>{clock(time)}</dd></div>
}

view Leftover(played: PiecePlan) {
  live spare = played.leftover()

  <div class.short={@spare < 0}>
    <dt>
      if @spare < 0 { "Too short by" } else { "Left over" }
    </dt>
    <dd>
      {seconds(@spare.abs())}
      if played.plays_on() > 0 { " + {seconds(played.plays_on())}" }
    </dd>
  </div>
}
