// The music along the top, and a lane for each person. A slider lies over it all, for scrubbing.
import ../playhead
import ../rules/names
import ../rules/piece { WhichPiece }
import ../rules/scene
import ../rules/units { clock, short_clock }
import ../store
import ./colors { hue_of }

pub view Timeline() {
  live span = playhead.span
  live stages = scene.figures(store.plan, F64(playhead.tick)).map(figure => figure.stage)

  // It takes the focus so that the keys can scroll it, since the slider keeps them for scrubbing.
  <div
    class="timeline"
    class.two-pieces={store.plan.has_own_music()}
    role="group"
    aria-label="Lanes"
    tabindex="0"
  >
    <ol class="names">
      for at, stage in @stages key at {
        <li style.--hue={hue_of(store.wedding.party, at)}>
          <b>{store.wedding.party.name(at)}</b>
          <small>{stage.label}</small>
        </li>
      }
    </ol>
    <div class="lanes">
      <Ruler/>
      <MusicLane/>
      for at, _ in store.plan.walks key at { <WalkLane at={at}/> }
      for which in store.plan.playlist() {
        <div
          class="ending"
          style.left="{@span.percent(F64(store.plan.last_note(which) - @span.from))}%"
        ></div>
      }
      <div class="playhead" style.left="{@span.percent(playhead.now - F64(@span.from))}%"></div>
      <input
        type="range"
        aria-label="Scrub through the procession"
        aria-valuetext={clock(playhead.tick)}
        min={@span.from}
        max={@span.to}
        value={playhead.tick}
        on.input={playhead.go_to(value)}
        on.keydown.space.prevent={playhead.play_or_pause()}
      />
    </div>
  </div>
}

view Ruler() {
  <div class="lane ruler">
    for time in playhead.span.round_times() {
      <Bar from={time} to={time}>{short_clock(time)}</Bar>
    }
  </div>
}

view MusicLane() {
  live plan = store.plan

  <div class="lane music">
    <PieceBars which={:first}/>
    if @plan.has_own_music() {
      <Bar class="break" from={@plan.last_note(:first)} to={@plan.break_ends()}>
        <span class="name">"Break"</span>
      </Bar>
      <PieceBars which={:hers}/>
    }
  </div>
}

view PieceBars(which: WhichPiece) {
  live plan = store.plan

  if not @plan.has(which) { return }

  played = @plan.played(which)
  first_note = @plan.first_note(which)

  if @plan.has_own_music() {
    <Bar class="piece" from={first_note} to={@plan.last_note(which)}>
      <span class="name">{names.piece_name(store.wedding, which)}</span>
    </Bar>
  }
  for at, round in played.rounds() key at {
    start = first_note + round.start
    end = start + played.passages[round.passage].length()
    <Bar class="passage" class.repeat={round.round > 1} from={start} to={end}>
      <span class="name">
        if round.round > 1 { "↻ " }
        {names.passage_name(@plan, which, round.passage)}
      </span>
    </Bar>
  }
  for at, phrase in played.phrases key at {
    start = first_note + phrase.start
    <Bar class="phrase" from={start} to={start}>""</Bar>
  }
}

view WalkLane(at: Int) {
  live plan = store.plan

  walk = @plan.walks.get(at) else return
  start = @plan.starts[at]

  <div class="lane person" style.--hue={hue_of(store.wedding.party, at)}>
    for stretch in scene.leftovers_beside(@plan, at) key stretch.from {
      <Bar class="leftover" from={stretch.from} to={stretch.to}>""</Bar>
    }
    <Bar class="walking" from={start} to={start + walk.reaches_front()}>{clock(start)}</Bar>
    if walk.aside > 0 {
      <Bar class="pausing" from={start + walk.reaches_front()} to={start + walk.leaves_front()}>
        ""
      </Bar>
      <Bar class="turning" from={start + walk.leaves_front()} to={start + walk.reaches_place()}>
        ""
      </Bar>
    }
  </div>
}

view Bar(from: Int, to: Int, children: view(), ...div) {
  live span = playhead.span

  <div
    style.left="{@span.percent(F64(from - @span.from))}%"
    style.width="{@span.percent(F64(to - from))}%"
    ...
  >
    children()
  </div>
}

pub view Legend() {
  <p class="legend" style.--hue="250">
    <span><i class="walking"></i>"walking"</span>
    <span><i class="pausing"></i>"pausing"</span>
    <span><i class="turning"></i>"turning aside"</span>
    <span><i class="leftover"></i>"left over"</span>
    if store.plan.has_own_music() { <span><i class="break"></i>"break"</span> }
  </p>
}
