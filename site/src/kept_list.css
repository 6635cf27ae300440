#kept :global(.compact-table) { padding: 0; }
#kept :global(th), #kept :global(th *) { white-space: normal; }

.which { display: grid; justify-items: start; padding-block: 0.25rem; overflow-wrap: anywhere; white-space: normal; }
.which small { color: var(--muted-foreground); }
.when { font-weight: 600; }
.stranded { color: var(--curb); font-weight: 700; }
