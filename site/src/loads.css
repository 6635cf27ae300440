header { display: flex; flex-wrap: wrap; align-items: center; justify-content: space-between; gap: 0.5rem 1.5rem; }

.totals { display: flex; gap: 1.75rem; margin: 0; }
.totals div { display: flex; flex-direction: column-reverse; }
dt { margin: 0; color: var(--muted-foreground); font-size: 0.8125rem; font-weight: 400; white-space: nowrap; }
dd { margin: 0; font-size: 1.5rem; font-variant-numeric: tabular-nums; font-weight: 800; line-height: 1.1; }
.left dd { color: var(--curb); }

.lap { display: flex; flex-wrap: wrap; align-items: start; gap: 1rem; }
.lap > :global(svg) { flex: 1 1 17rem; }
.lap > :global(div) { flex: 2 1 29rem; min-width: 0; }

@media (max-width: 36rem) {
  .totals { flex: 1 0 100%; justify-content: space-between; gap: 0.5rem; }
}
