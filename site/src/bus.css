svg { display: block; width: 100%; height: auto; }
.body { fill: var(--bus); }
.glass { fill: #0c1620; }
.trim { fill: var(--amber); }
.tire { fill: #0c1620; stroke: #3d4f60; stroke-width: 1.5; }
.hub { fill: #c4ced8; }

.rider { opacity: 0; translate: 0 6px; }
.rider.aboard { opacity: 1; translate: 0; }
.tint-0 { fill: #7fe0d2; }
.tint-1 { fill: #fff3d6; }
.tint-2 { fill: #9cc4ff; }
.tint-3 { fill: #ffb8a8; }

@media (prefers-reduced-motion: no-preference) {
  .rider { transition: opacity 0.25s, translate 0.25s; }
}
