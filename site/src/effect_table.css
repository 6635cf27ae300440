.effect { display: grid; grid-template-columns: minmax(0, 1fr); gap: 0.375rem; }
p { margin: 0; }
.effect :global(.compact-table) { max-height: 50dvh; padding: 0; }
.name { overflow-wrap: anywhere; white-space: normal; }
