.headline {
  display: flex;
  align-items: center;
  gap: 0.75rem;
  padding: 0.625rem 1.25rem;
  border-radius: 1.25rem;
  background: color-mix(in srgb, var(--extra) 14%, var(--card));
  color: var(--foreground);
  text-decoration: none;
}
.headline:hover { background: color-mix(in srgb, var(--extra) 22%, var(--card)); }
.headline span { flex: 1; overflow-wrap: anywhere; }
.headline :global(svg) { flex: none; color: var(--extra); }

#extra-bus { scroll-margin-top: 1rem; }
#extra-bus.under-banner { scroll-margin-top: 7.5rem; }
.answer { display: flex; flex-wrap: wrap; align-items: center; gap: 1rem 1.5rem; }
.answer > :global(svg) { flex: 3 1 22rem; }
.reasons { display: grid; flex: 2 1 18rem; gap: 0.75rem; min-width: 0; }

.choice { display: grid; gap: 0.125rem; padding: 0.75rem 1rem; border-radius: 0.875rem; background: var(--muted); overflow-wrap: anywhere; }
.choice.main { background: color-mix(in srgb, var(--extra) 14%, var(--card)); }
.choice small { color: var(--extra); font-size: 0.75rem; font-weight: 700; letter-spacing: 0.05em; text-transform: uppercase; }
h3 { font-size: 1.5rem; font-weight: 800; }

.settings { display: grid; grid-template-columns: minmax(0, 1fr) 5.5rem; gap: 1.25rem; }
.settings label { margin: 0; }
input { width: 100%; --primary: var(--extra); }
.assumed { font-size: 0.8125rem; }
