// One sheet for the person at the door, and one for the musician.
import extra/data_table
import ../rules/cues
import ../rules/names { Heard }
import ../rules/piece { WhichPiece }
import ../rules/summary
import ../rules/units { clock }
import ../store
import ./prose { Prose }

// A table that isn't paged draws only the rows in view. No sheet has more rows than this.
const one_page = data_table.Query { page_size: 100 }

// No column can be sorted, since the cues only make sense in order.
fn column(field: Str, label: Str) -> data_table.Column {
  data_table.column(field, label, sortable: false, cell_class: "wrap")
}

fn time_column(field: Str, label: Str) -> data_table.Column {
  data_table.column(field, label, sortable: false, width: 84)
}

pub view CueSheets() {
  <Sheet title="At the door"><DoorCues/></Sheet>
  <Sheet title="For the musician">
    <MusicCues which={:first}/>
    if store.plan.has_own_music() {
      <Break>"If people are late, begin the break only once everyone is in place."</Break>
      <MusicCues which={:hers}/>
    }
  </Sheet>
}

view Sheet(title: Str, children: view()) {
  live titles = [store.wedding.title] + store.wedding.pieces().map(piece => piece.name)
  live heading = @titles.filter(it => not it.is_blank())
  live leftovers =
    store.plan.playlist().map(which => summary.leftover(store.wedding, store.plan, which))
  live zero = if store.plan.has_own_music() { "first piece’s first note" } else { "first note" }

  <article class="sheet" class.two-pieces={store.plan.has_own_music()} aria-label={title}>
    <header>
      <p>{@heading.join(" · ")}</p>
      <h2>{title}</h2>
    </header>
    for caution in summary.cautions(store.wedding, store.plan) {
      <p class="alert warning"><Prose words={caution}/></p>
    }
    children()
    <footer><Prose words="Times are from the {@zero}. {@leftovers.join(" ")}"/></footer>
  </article>
}

view Break(children: view()) {
  <p class="break"><Prose words={cues.about_the_break(store.wedding, store.plan)}/>" "children()</p>
}

view DoorCues() {
  live columns = [
    column("who", "Who"),
    time_column("time", "Time"),
    column("listen_for.words", "Listen for"),
    column("send", "Send them"),
    column("least_wait", "Never sooner than"),
    column("ahead", "You should see"),
  ]
  live rows = cues.for_the_door(store.wedding, store.plan)
  live table = data_table.table(@rows, cue => "{cue.number}", @columns, query: one_page)

  <p>
    "Send people in this order, and never swap them. Go by the music, but never sooner than the wait that’s given, counted from when the person just ahead really went in. If someone walks slowly, also wait for what’s under “You should see”."
  </p>
  <data_table.Table table={@table} label="Cues for the door" class="door-cues">
    view cell(cue, field) {
      if field == "who" {
        <span class="who"><b>"{cue.number}. {cue.who}"</b>" "<small>{cue.role}</small></span>
      } else if field == "listen_for.words" {
        <ListenFor heard={cue.listen_for}/>
      } else {
        "{@table.cell_text(cue, field)}"
      }
    }
  </data_table.Table>
  if store.plan.has_own_music() {
    <Break>
      "If people are late, the break begins only once everyone is in place. Never send {store.wedding.party.name(@rows.size - 1)} until it’s over."
    </Break>
  }
}

// A line never breaks between "phrase" and its number.
view ListenFor(heard: Heard) {
  if heard.phrase.is_empty() {
    {heard.words}
  } else {
    <span>{heard.words}<span class="unbroken">{heard.phrase}</span></span>
  }
}

view MusicCues(which: WhichPiece) {
  live columns = [
    column("play", "Play"), time_column("time", "From"), time_column("length", "Takes"),
    column("entering", "Entering"), column("then", "Then"),
  ]
  live rows = cues.for_the_musician(store.wedding, store.plan, which)
  live table = data_table.table(@rows, cue => cue.time, @columns, query: one_page)
  live name = names.piece_name(store.wedding, which)
  live label = if store.plan.has_own_music() { "Cues for {@name}" } else { "Cues for the musician" }

  if store.plan.has_own_music() { <h3>{@name}</h3> }
  if @rows.is_empty() {
    <p>"None of it is played."</p>
    return
  }
  <p>
    <Prose words={cues.opening(store.wedding, store.plan, which)}/>
    " Keep to the tempo, so that it lasts {clock(store.plan.played(which).ending)}."
  </p>
  <data_table.Table table={@table} label={@label} class="music-cues">
    view cell(cue, field) {
      if field == "play" or (field == "then" and not cue.goes_on) {
        <b>{@table.cell_text(cue, field)}</b>
      } else {
        "{@table.cell_text(cue, field)}"
      }
    }
  </data_table.Table>
}
