.ring { display: block; width: 100%; max-width: 24rem; margin-inline: auto; }
text { fill: var(--foreground); dominant-baseline: central; text-anchor: middle; }

.seats-wedge { fill: color-mix(in srgb, var(--load) 11%, transparent); }
.load-wedge { fill: var(--load); }
.curb-wedge { fill: var(--curb); }
.counted { fill: var(--counted); stroke: var(--card); stroke-width: 2; }
.seats { fill: none; stroke: var(--muted-foreground); stroke-dasharray: 2 3; }
.figure { font-size: 14px; font-weight: 700; }
.figure.inside { fill: light-dark(#fff, #0c1620); }

.road { fill: none; stroke: var(--border); stroke-width: 4; }
.stop circle { fill: var(--card); stroke: var(--muted-foreground); }
.stop text { font-size: 10px; font-weight: 700; }
.here circle { fill: var(--foreground); stroke: var(--foreground); }
.here text { fill: var(--card); }

.title { font-size: 24px; font-weight: 800; }
.carried { fill: var(--muted-foreground); font-size: 12px; }
