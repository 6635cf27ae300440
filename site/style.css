@import "stet/look";

@palette { color: #cf3328; gray: warm }

/* Each kind of figure has one color, wherever it's shown. */
:root {
  --bus: #dc3b2f;
  --amber: #ffc53d;
  --load: light-dark(#17897f, #4cc7b8);
  --curb: light-dark(#d43d2a, #ff8a73);
  --counted: light-dark(#e9a400, #ffc53d);
  --extra: light-dark(#6a48c9, #b7a1ff);
  --radius: 0.625rem;
}

body { background: light-dark(#f7f2e9, #11100e); }

.panel {
  display: grid;
  grid-template-columns: minmax(0, 1fr);
  gap: 0.875rem;
  padding: clamp(0.75rem, 2.5vw, 1.25rem);
  border: 1px solid var(--border);
  border-radius: 1.25rem;
  background: var(--card);
}
.panel :is(h2, h3, p) { margin: 0; }
.panel h2 { font-size: 1.25rem; font-weight: 800; }

.compact-table { --background: var(--card); --row-background: var(--card); margin-inline: 0; }
.compact-table :is(th, td) { height: 2rem; padding: 0.125rem clamp(0.25rem, 1vw, 0.5rem); }

/* A time stays on one line with its AM or PM. */
.time { white-space: nowrap; }

/* A question may name a route. */
dialog.confirm { overflow-wrap: anywhere; }
