.halves { display: flex; flex-wrap: wrap; align-items: start; gap: 1rem 1.5rem; }
.controls, .result { display: grid; grid-template-columns: minmax(0, 1fr); gap: 0.75rem; min-width: 0; }
.controls { flex: 2 1 16rem; }
.result { flex: 3 1 22rem; overflow-wrap: anywhere; }
.result :global(.compact-table) { padding: 0; }

button { justify-self: start; }
label { margin: 0; }
input[type="range"] { width: 100%; --primary: var(--extra); }

.plan-total, .every-lap { padding: 0.75rem 1rem; border-radius: 0.875rem; background: var(--muted); }
.plan-total { background: color-mix(in srgb, var(--extra) 14%, var(--card)); font-size: 1.0625rem; }

.run-cell { display: grid; min-width: 5.5rem; padding-block: 0.25rem; white-space: normal; }
.run-cell small { color: var(--muted-foreground); }
.run-pickups { color: var(--extra); }
