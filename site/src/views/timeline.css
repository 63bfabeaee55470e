.timeline {
  --lane: 1.35rem;
  --ruler: 1.2rem;
  --music: 1.8rem;
  display: grid;
  grid-template-columns: 11.5rem minmax(0, 1fr);
  gap: 0.75rem;
  padding-right: 0.75rem;
  font-size: 0.8rem;
}

.names { margin: 0; padding: calc(var(--ruler) + var(--music)) 0 0; list-style: none }
.names li { display: flex; align-items: center; gap: 0.4rem; height: var(--lane); margin: 0; white-space: nowrap }
.names li::before { flex: none; width: 0.6rem; height: 0.6rem; border-radius: 50%; background: var(--strong); content: "" }
.names b { overflow: hidden; text-overflow: ellipsis }
.names small { color: var(--muted-foreground); font-size: 0.72rem }

.lanes { position: relative }
.lane { position: relative; height: var(--lane) }
.lane > div { position: absolute; top: 2px; bottom: 2px; white-space: nowrap }

.ruler { height: var(--ruler); color: var(--muted-foreground); font-size: 0.7rem }
.ruler > div { display: flex; justify-content: center; top: 0 }

.music { position: static; height: var(--music) }
.music > .passage {
  top: var(--ruler);
  height: calc(var(--music) - 4px);
  border-right: 2px solid var(--card);
  border-radius: 5px;
  background: light-dark(#efe2c6, #4a3f28);
  line-height: calc(var(--music) - 4px);
}
.music > .repeat { background: light-dark(#f7efdc, #383122); font-style: italic }
.music > .phrase { top: calc(var(--ruler) + var(--music) - 9px); bottom: 0; border-left: 1px solid light-dark(#dccfb4, #4d4433) }

/* With two pieces, their names have a row under the times, and the break runs down every lane. */
.two-pieces { --ruler: 2.3rem }
.two-pieces .passage { font-size: 0.72rem }
.two-pieces .walking { text-overflow: ellipsis }
.music > .piece { top: 1.1rem; height: 1.2rem; font-weight: 600; line-height: 1.2rem }
.music > .break { display: flex; justify-content: center; top: var(--ruler); bottom: 0; font-size: 0.7rem; line-height: 1.1 }
.break { background: light-dark(#e4e1de, #3a3637) }

/* A name is shortened by whole letters. If its bar has no room for one, it gets no width at all. */
.name { --least: 2em; display: block; max-width: calc((100% - var(--least)) * 9999); overflow: hidden; text-indent: 0.3em; text-overflow: ellipsis }
.break .name { --least: 1em; flex: none; writing-mode: vertical-rl }

.walking { overflow: hidden; border-radius: 4px 0 0 4px; background: var(--strong); color: #fff; font-size: 0.7rem; line-height: calc(var(--lane) - 4px); text-indent: 0.35rem }
.pausing { background: radial-gradient(light-dark(var(--strong), #fffa) 1px, transparent 1.4px) 0 0 / 4px 4px, var(--soft) }
.turning { border-radius: 0 4px 4px 0; background: var(--soft) }
.leftover { background: repeating-linear-gradient(-45deg, var(--gold) 0 1.5px, transparent 1.5px 5px) }

.ending, .playhead { position: absolute; top: var(--ruler); bottom: 0; margin-left: -1px; border-left: 2px solid var(--gold) }
.playhead { border-color: var(--foreground) }
.playhead::before { position: absolute; top: -5px; left: -6px; width: 10px; height: 10px; border-radius: 50%; background: var(--foreground); content: "" }

/* The slider can't be seen. Its thumb has no width, so that it's exactly under the playhead. */
input { position: absolute; inset: 0; width: 100%; height: 100%; margin: 0; padding: 0; opacity: 0; appearance: none; cursor: ew-resize; touch-action: pan-y }
input::-webkit-slider-thumb { width: 1px; border: 0; appearance: none }
input::-moz-range-thumb { width: 1px; border: 0 }
.lanes:has(input:focus-visible) .playhead::before { outline: 2px solid var(--ring); outline-offset: 2px }

.legend { display: flex; flex-wrap: wrap; gap: 0 0.8rem; margin: 0; color: var(--muted-foreground); font-size: 0.75rem }
.legend span { display: flex; align-items: center; gap: 0.3rem }
.legend i { width: 0.9rem; height: 0.7rem; border-radius: 2px }

@media (max-width: 40rem) {
  .timeline { --music: 6.2rem; grid-template-columns: 4.5rem minmax(0, 1fr); gap: 0.4rem }
  .names small, .ruler > div:nth-child(even) { display: none }
  .music > .piece { font-size: 0.68rem }

  /* The passages are too narrow to write across, so their names run down them. */
  .music > .passage { display: flex; justify-content: center; border-right-width: 1px; font-size: 0.7rem; line-height: 1.1 }
  .passage .name { --least: 1em; flex: none; writing-mode: vertical-rl }
}
