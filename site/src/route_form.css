h2, p { margin: 0; }
.pair { display: grid; grid-template-columns: 1fr 1fr; align-items: end; gap: 1rem; }
input:not([type="checkbox"]) { width: 100%; min-width: 0; }

fieldset { display: grid; gap: 0.375rem; min-width: 0; margin: 0; padding: 0; border: 0; }
fieldset :global(li) { padding: 0; border: 0; background: none; box-shadow: none; }
.stop { display: flex; flex: 1; gap: 0.25rem; }
.add { justify-self: start; }

footer { flex-wrap: wrap; align-items: center; }
.problem { flex: 1 0 100%; font-size: 0.8125rem; }
