.curb-table { display: grid; grid-template-columns: minmax(0, 1fr); gap: 0.5rem; }
.curb-table p { font-size: 0.8125rem; }

.name { display: flex; align-items: baseline; gap: 0.5rem; }
.name small { flex: 0 0 1.125rem; color: var(--muted-foreground); text-align: end; }
.name span { overflow: hidden; max-width: min(16rem, 30vw); text-overflow: ellipsis; }

.heat, .pickups { display: block; margin-inline: -0.25rem; padding: 0.1875rem 0.25rem; border-radius: 0.25rem; }
.heat { background: color-mix(in srgb, var(--curb) var(--heat), transparent); font-weight: 600; }
.heat.zero { background: none; color: var(--muted-foreground); font-weight: 400; opacity: 0.7; }
.pickups { color: var(--extra); font-weight: 600; }
.pickups.best { background: var(--extra); color: var(--card); }
