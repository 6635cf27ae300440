.page { max-width: 88rem; margin-inline: auto; padding: 0 1.5rem 3rem; }

.masthead { display: flex; align-items: center; gap: 0.5rem; padding-block: 1rem; }
hgroup { flex: 1; min-width: 0; }
hgroup p { margin: 0; color: var(--primary-text); font-size: 0.75rem; font-weight: 700; letter-spacing: 0.08em; text-transform: uppercase; }
h1 { overflow: hidden; margin: 0; font-size: 1.5rem; font-weight: 800; text-overflow: ellipsis; white-space: nowrap; }

main { display: grid; grid-template-columns: 22rem minmax(0, 1fr); align-items: start; gap: 1.25rem; }
.findings { display: grid; grid-template-columns: minmax(0, 1fr); gap: inherit; }

@media (min-width: 60.01rem) and (min-height: 42rem) {
  .cab { position: sticky; top: 1rem; }
}

@media (max-width: 60rem) {
  .page { padding-inline: 0.75rem; }
  .masthead { padding-block: 0.625rem; }
  h1 { font-size: 1.25rem; }
  main { grid-template-columns: minmax(0, 1fr); gap: 0.75rem; }
}
