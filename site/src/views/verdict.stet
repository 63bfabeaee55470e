// The answer, above everything else.
import icons { Icon }
import ../rules/summary
import ../rules/units { clock, seconds }
import ../store

pub view Verdict() {
  live plan = store.plan
  live last = @plan.walks.size - 1
  live spare = @plan.pieces[0].leftover()

  <section class="verdict" aria-label="The plan">
    <div class="words">
      <h2>"{store.wedding.party.name(@last)} reaches the front on the last note"</h2>
      <p role="status">"{summary.arrangement(@plan)} {summary.leftover(@plan)}"</p>
    </div>
    <dl>
      <div><dt>"First entry"</dt><dd>{clock(@plan.starts[0])}</dd></div>
      <div><dt>"Last entry"</dt><dd>{clock(@plan.starts[@last])}</dd></div>
      <div><dt>"Music ends"</dt><dd>{clock(@plan.ending)}</dd></div>
      <div class.short={@spare < 0}>
        <dt>
          if @spare < 0 { "Too short by" } else { "Left over" }
        </dt>
        <dd>{seconds(@spare.abs())}</dd>
      </div>
    </dl>
  </section>
  for caution in summary.cautions(store.wedding, @plan) {
    <p class="alert warning" role="alert"><Icon name={icons.triangle_alert}/>{caution}</p>
  }
}
