#kept :global(.compact-table) { padding: 0; }
#kept :global(th), #kept :global(th *) { white-space: normal; }

.which { display: grid; justify-items: start; padding-block: 0.25rem; overflow-wrap: anywhere; white-space: normal; }
.which small { color: var(--muted-foreground); }
.when { font-weight: 600; }
.barred { font-style: italic; }
.stranded { color: var(--curb); font-weight: 700; }

/* The whole cell takes a thumb. */
.tick { display: grid; place-content: center; min-height: 2.5rem; margin: 0; }
