.page { max-width: 88rem; margin-inline: auto; padding: 0 1.5rem 3rem; }

.alert { margin: 0 0 1rem; }

main { display: grid; grid-template-columns: 22rem minmax(0, 1fr); align-items: start; gap: 1.25rem; }
.findings { display: grid; grid-template-columns: minmax(0, 1fr); gap: inherit; }
#shown { outline: none; }

@media (min-width: 60.01rem) and (min-height: 42rem) {
  .cab { position: sticky; top: 1rem; }
}

@media (max-width: 60rem) {
  .page { padding-inline: 0.75rem; }
  main { grid-template-columns: minmax(0, 1fr); gap: 0.75rem; }
}
