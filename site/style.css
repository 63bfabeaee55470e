@import "stet/look";

@palette { color: #8c3a5b; gray: warm }

:root {
  --font-heading: "Iowan Old Style", "Palatino Linotype", Palatino, Georgia, "Liberation Serif", serif;
  --radius: 8px;
  --paper: light-dark(#fbf7f2, #1a1617);
  --stone: light-dark(#f1e9de, #241f20);
  --runner: light-dark(#f3dfe0, #43333a);
  --gold: light-dark(#a67c2e, #dcb96a);
}

body { background: var(--paper) }
h1, h2, h3 { font-family: var(--font-heading); font-weight: 600; letter-spacing: 0 }

/* Anything that belongs to one person has their --hue, and takes these colors from it. */
[style*="--hue"] {
  --strong: oklch(0.53 0.12 var(--hue));
  --soft: light-dark(oklch(0.88 0.06 var(--hue)), oklch(0.42 0.07 var(--hue)));
}

.masthead {
  display: flex;
  align-items: center;
  gap: 0.5rem;
  padding: 0.6rem 1.25rem;
  border-bottom: 1px solid var(--border);
  background: var(--card);
}

.masthead h1 {
  display: flex;
  align-items: center;
  gap: 0.5rem;
  margin: 0;
  color: var(--primary-text);
  font-size: 1.45rem;
  font-style: italic;
  white-space: nowrap;
}

.subtitle { flex: 1; margin: 0.2rem 0 0 0.75rem; overflow: hidden; color: var(--muted-foreground); text-overflow: ellipsis; white-space: nowrap }
.masthead > button { flex: none }

.plan-menu { --popover-width: 13rem }
.plan-menu button { justify-content: start; width: 100% }

/* The editors are beside the stage on a wide screen, and under it on a narrow one. */
.workspace { display: grid; grid-template-columns: minmax(0, 1fr) }
.sidebar { padding: 0.5rem 1rem 1.5rem; border-top: 1px solid var(--border); background: var(--card) }
.editor, .piece-editor { display: grid; grid-template-columns: minmax(0, 1fr); gap: 0.9rem }
.editor { padding-top: 0.9rem }
.piece-editor ~ .piece-editor { padding-top: 0.9rem; border-top: 1px solid var(--border) }
.hint { margin: 0; color: var(--muted-foreground); font-size: 0.85rem }

/* A list of people or passages, where one item at a time opens into a form. */
.items { margin: 0; padding: 0; border: 1px solid var(--border); border-radius: 10px; outline: 0; list-style: none }
.items > li { margin: 0 }
.items > li + li { border-top: 1px solid var(--border) }
.item-heading { display: flex; align-items: center; gap: 0.6rem; width: 100%; min-height: 3.1rem; padding: 0.35rem 0.65rem; text-align: left }
.item-heading .title { display: grid; flex: 1; min-width: 0 }
.item-heading .title > * { overflow: hidden; text-overflow: ellipsis; white-space: nowrap }
.item-heading small { color: var(--muted-foreground); font-size: 0.78rem; line-height: 1.25 }
.item-heading .facts { text-align: right; white-space: nowrap }
.item-heading svg { flex: none; color: var(--muted-foreground) }
.item-heading[aria-expanded="true"] svg { rotate: 180deg }
.item-form { display: grid; grid-template-columns: repeat(2, minmax(0, 1fr)); align-items: start; gap: 0.7rem; padding: 0.3rem 0.65rem 0.75rem }
.item-form .whole { grid-column: 1 / -1 }
.item-form .remove { grid-column: 1 / -1; justify-self: start; color: var(--destructive) }
.token { display: grid; flex: none; place-items: center; width: 1.6rem; height: 1.6rem; border-radius: 50%; background: var(--strong); color: #fff; font-size: 0.8rem; font-weight: 600 }

.stage { display: flex; flex-direction: column; gap: 0.75rem; min-width: 0; padding: 1rem 1.25rem }
.stage > .alert { margin: 0 }

.floor {
  position: relative;
  flex: 1 0 auto;
  height: 18rem;
  overflow: hidden;
  border: 1px solid var(--border);
  border-radius: 12px;
  background: var(--stone);
}

.floor svg[viewBox]:not(button *) { display: block; width: 100%; height: 100% }

.floor:has(.drafting) { display: grid; grid-template-rows: minmax(0, 1fr) auto; height: 24rem; outline: 0 }
.drafting { touch-action: none; user-select: none }

/* Its height doesn't depend on its words, so that the drawing stays still under the pointer. */
.floor-bar { display: flex; align-items: center; gap: 0.5rem; height: 3.5rem; padding: 0 0.75rem; border-top: 1px solid var(--border); background: var(--card) }
.floor-bar p { flex: 1; margin: 0; font-size: 0.85rem; line-height: 1.25 }

.rehearsal {
  display: grid;
  flex: none;
  grid-template-columns: minmax(0, 1fr);
  gap: 0.5rem;
  padding: 0.75rem;
  border: 1px solid var(--border);
  border-radius: 12px;
  background: var(--card);
}

/* At their usual least width, the door's six columns would run off the page. */
.door-cues td.wrap { min-width: 6rem }

/* A message can quote what was typed, however long. */
.toast { overflow-wrap: anywhere }

.print-bar { display: flex; align-items: end; justify-content: space-between; gap: 1rem }

@media screen {
  .printout { display: none; grid-template-columns: minmax(0, 1fr); gap: 1.5rem; width: min(100%, 58rem); margin-inline: auto; padding: 1.5rem 1rem 3rem }
  .showing-cues .printout { display: grid }
}

@media print {
  html, body { background: none }
  .masthead, .workspace, .print-bar { display: none }

  /* Closer rows leave room for a second piece on the musician's page. */
  .two-pieces .music-cues :is(tr, td) { height: 1.8rem }
}

@media screen and (min-width: 60rem) {
  .sidebar [role="tablist"] { position: sticky; top: -0.5rem; z-index: 1; background: var(--card) }
  .stage { overflow-y: auto }
  .stage:has(.two-pieces) .floor { height: 14rem }
  .timeline { max-height: 36dvh; overflow-y: auto }
  .app:not(.showing-cues) { display: flex; flex-direction: column; height: 100dvh }
  .workspace { flex: 1; grid-template-columns: 22rem minmax(0, 1fr); min-height: 0 }
  .sidebar { order: -1; overflow-y: auto; border-top: 0; border-right: 1px solid var(--border) }
}

@media screen and (max-width: 40rem) {
  .masthead { gap: 0.1rem; padding-inline: 0.75rem }
  .masthead h1 { margin-right: auto; font-size: 1.1rem }
  .masthead h1 svg, .masthead .ghost:not(.icon) svg, .subtitle { display: none }
  .masthead > button { padding-inline: 0.5rem }
  .stage { padding-inline: 0.75rem }
  .floor-bar { flex-wrap: wrap; align-content: center; justify-content: end; height: 5.5rem }
  .floor-bar p { flex-basis: 100% }
}
