.curb-table { display: grid; grid-template-columns: minmax(0, 1fr); gap: 0.5rem; }
.curb-table p { font-size: 0.8125rem; }

.name { display: flex; align-items: baseline; gap: 0.5rem; }
.name small { flex: 0 0 1.125rem; color: var(--muted-foreground); text-align: end; }
.name span { flex: none; width: max-content; max-width: min(16rem, 25vw); overflow-wrap: anywhere; white-space: normal; }

/* The answer is pinned to the far edge, as the names are to the near one, and the laps scroll between. */
.curb-table :global(.compact-table) { --answer-width: clamp(2.875rem, 11vw, 5.5rem); padding: 0; }
.curb-table :global(tr > :nth-last-child(-n + 2)) {
  position: sticky;
  inset-inline-end: 0;
  box-sizing: border-box;
  width: var(--answer-width);
  min-width: var(--answer-width);
  max-width: var(--answer-width);
  background: var(--row-background);
}
.curb-table :global(th:nth-last-child(-n + 2)), .curb-table :global(th:nth-last-child(-n + 2) *) { white-space: normal; }
.curb-table :global(tr > :nth-last-child(2)) { inset-inline-end: var(--answer-width); border-inline-start: 1px solid var(--border); }

.heat, .pickups { display: block; margin-inline: -0.25rem; padding: 0.1875rem 0.25rem; border-radius: 0.25rem; }
.heat { background: color-mix(in srgb, var(--curb) var(--heat), transparent); font-weight: 600; }
.heat.zero { background: none; color: var(--muted-foreground); font-weight: 400; opacity: 0.7; }
.pickups { color: var(--extra); font-weight: 600; }
.pickups.best { background: var(--extra); color: var(--card); }
