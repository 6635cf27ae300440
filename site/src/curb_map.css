.map { display: block; width: 100%; min-width: 0; max-width: 32rem; margin-inline: auto; }
text { fill: var(--foreground); dominant-baseline: central; }
.people, .total, .unit { text-anchor: middle; }

.road { fill: none; stroke: var(--border); stroke-width: 7; }
.quiet { fill: var(--card); stroke: var(--muted-foreground); stroke-width: 1.5; }
.blot { fill: var(--curb); stroke: var(--card); stroke-width: 1.5; }
.people { fill: light-dark(#fff, #0c1620); font-size: 12px; font-weight: 700; }
.name { fill: var(--muted-foreground); font-size: 13px; }
.name.chosen { fill: var(--extra); font-weight: 700; }

.run { fill: none; stroke: var(--extra); stroke-width: 6; }
.arrow, .joining circle { fill: var(--extra); }
.joining { color: var(--card); }

.total { fill: var(--curb); font-size: 34px; font-weight: 800; }
.unit { fill: var(--muted-foreground); font-size: 13px; }

/* The whole drawing shrinks on a phone, so its words start larger. */
@media (max-width: 30rem) {
  .name, .unit { font-size: 15px; }
}
