.chart { --plot-height: 9.5rem; display: grid; grid-template-columns: auto minmax(0, 1fr); gap: 0.375rem; }

.axis { position: relative; width: 1.5rem; height: var(--plot-height); color: var(--muted-foreground); font-size: 0.75rem; }
.axis span { position: absolute; right: 0; translate: 0 -50%; }

/* A reversed row starts scrolled to its end, which keeps the latest lap in view. */
.scroller { display: flex; flex-direction: row-reverse; overflow-x: auto; }

.strip { display: flex; flex: 1 0 auto; flex-wrap: nowrap; gap: 0; overflow: visible; margin: 0; padding: 0; border: 0; box-shadow: none; }
.strip :global([role="tab"]) {
  display: grid;
  flex: 1 0 auto;
  grid-template-columns: minmax(0, 1fr);
  align-content: start;
  gap: 0;
  width: 3.25rem;
  height: auto;
  margin: 0;
  padding: 0;
  border: 0;
  border-radius: 0.5rem;
  box-shadow: none;
  outline-offset: -2px;
}
.strip :global([role="tab"]:hover) { background: color-mix(in srgb, var(--load) 6%, transparent); }
.strip :global([role="tab"][aria-selected="true"]) { background: color-mix(in srgb, var(--load) 13%, transparent); }

svg { display: block; overflow: visible; width: 100%; height: var(--plot-height); }
svg * { vector-effect: non-scaling-stroke; }
.grid { stroke: var(--border); }
.load-bar { fill: var(--load); }
.curb-bar { fill: var(--curb); }
.seats { stroke: var(--muted-foreground); stroke-dasharray: 2 3; }
.taps { fill: none; stroke: var(--foreground); stroke-width: 1.5; stroke-linejoin: round; }
.count-rim { stroke: var(--card); stroke-width: 13; stroke-linecap: round; }
.count-dot { stroke: var(--counted); stroke-width: 9; stroke-linecap: round; }

.caption { display: flex; flex-wrap: wrap; align-items: baseline; justify-content: center; gap: 0 0.375rem; padding-block: 0.375rem; }
.caption small { font-size: 0.6875rem; }

.legend { display: flex; flex-wrap: wrap; gap: 0.25rem 1rem; margin: 0; padding: 0; color: var(--muted-foreground); font-size: 0.8125rem; }
.legend li { display: flex; align-items: center; gap: 0.375rem; margin: 0; }
.legend i { width: 0.75rem; height: 0.75rem; border-radius: 2px; }
.key-load { background: var(--load); }
.key-curb { background: var(--curb); }
.legend .key-count { border-radius: 50%; background: var(--counted); }
.legend .key-taps { width: 1rem; height: 2px; background: var(--foreground); }
.legend .key-seats { width: 1rem; height: 0; border-top: 2px dotted; }

/* A kept day opens at its first lap. */
.scroller.from-start { flex-direction: row; }
