header { display: flex; flex-wrap: wrap; align-items: center; gap: 0.375rem 0.25rem; padding-block: 1rem; }
p { margin: 0; }

hgroup { flex: 1 1 0; min-width: 0; }
.brand-name { color: var(--primary-text); font-size: 0.75rem; font-weight: 700; letter-spacing: 0.08em; text-transform: uppercase; }
.title { display: flex; align-items: baseline; gap: 0.625rem; white-space: nowrap; }
h1 { overflow: hidden; margin: 0; font-size: 1.5rem; font-weight: 800; text-overflow: ellipsis; white-space: nowrap; }

.sample { display: flex; align-items: center; gap: 0.625rem; margin-inline-start: 1rem; }
.sample button { flex: none; }

@media (max-width: 60rem) {
  header { padding-block: 0.625rem; }
  .brand-name { font-size: 0.6875rem; letter-spacing: 0.03em; }
  h1 { font-size: 1.25rem; }
  .title { flex-wrap: wrap; gap: 0 0.5rem; }
  .date { font-size: 0.75rem; }
  .sample { flex: 1 0 100%; justify-content: space-between; margin: 0; font-size: 0.8125rem; }

  /* The buttons keep their words for screen readers. */
  .ghost { padding-inline: 0.625rem; }
  .ghost span { position: absolute; overflow: hidden; width: 1px; height: 1px; clip-path: inset(50%); }
}
