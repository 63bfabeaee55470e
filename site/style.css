@import "stet/look";

@palette { color: #8c3a5b; gray: warm }

:root {
  --font-heading: "Iowan Old Style", "Palatino Linotype", Palatino, Georgia, "Liberation Serif", serif;
  --radius: 8px;
  --paper: light-dark(#fbf7f2, #1a1617);
  --stone: light-dark(#f1e9de, #241f20);
  --gold: light-dark(#a67c2e, #dcb96a);
}

body { background: var(--paper) }
h1, h2, h3 { font-family: var(--font-heading); font-weight: 600; letter-spacing: 0 }

/* Anything that belongs to one person has their --hue, and takes these colors from it. */
[style*="--hue"] {
  --strong: oklch(0.53 0.12 var(--hue));
  --soft: light-dark(oklch(0.88 0.06 var(--hue)), oklch(0.42 0.07 var(--hue)));
}

.masthead {
  display: flex;
  flex-wrap: wrap;
  align-items: center;
  gap: 0.5rem;
  padding: 0.6rem 1.25rem;
  border-bottom: 1px solid var(--border);
  background: var(--card);
}

.masthead h1 {
  display: flex;
  align-items: center;
  gap: 0.5rem;
  margin: 0 auto 0 0;
  color: var(--primary-text);
  font-size: 1.45rem;
  font-style: italic;
}

.stage { display: flex; flex-direction: column; gap: 0.75rem; min-width: 0; padding: 1rem 1.25rem }
.stage > .alert { margin: 0 }

.floor {
  position: relative;
  flex: 1 0 auto;
  height: 18rem;
  overflow: hidden;
  border: 1px solid var(--border);
  border-radius: 12px;
  background: var(--stone);
}

.floor svg[viewBox]:not(button *) { display: block; width: 100%; height: 100% }

.rehearsal {
  display: grid;
  flex: none;
  grid-template-columns: minmax(0, 1fr);
  gap: 0.5rem;
  padding: 0.75rem;
  border: 1px solid var(--border);
  border-radius: 12px;
  background: var(--card);
}

@media screen and (min-width: 60rem) {
  .stage { overflow-y: auto }
  .app { display: grid; grid-template-rows: auto minmax(0, 1fr); height: 100dvh }
}
