h2, p { margin: 0; }
input { height: auto; font-size: 2rem; font-weight: 800; text-align: center; }
.outcome { display: grid; align-content: start; gap: 0.75rem; min-height: 3rem; }

/* A long preview scrolls behind the buttons. The offset and the margin take up the dialog's padding. */
footer { position: sticky; z-index: 3; bottom: -1.5rem; margin-bottom: -1.5rem; padding-bottom: 1.5rem; background: var(--popover); }
.remove { margin-inline-end: auto; }

ol { display: grid; gap: 0.25rem; overflow-y: auto; max-height: 13rem; margin: 0; padding: 0; }
li {
  display: grid;
  grid-template-columns: minmax(0, 3fr) minmax(0, 1fr) 3.5rem 2.5rem;
  align-items: center;
  gap: 0.5rem;
  margin: 0;
  font-variant-numeric: tabular-nums;
}
.name { overflow: hidden; text-overflow: ellipsis; white-space: nowrap; }
.busy i { display: block; height: 0.5rem; border-radius: 0.25rem; background: var(--load); }
li small, li b { text-align: end; white-space: nowrap; }
