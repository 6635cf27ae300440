.counter {
  display: grid;
  grid-template-columns: minmax(0, 1fr);
  gap: 0.75rem;
  padding: 0.75rem 1rem 1rem;
  border-radius: 1.25rem;
  background: #1a2a39;
  color: #f4f7fa;
  /* Quick taps must count riders, and not zoom the page or select its words. */
  touch-action: manipulation;
  user-select: none;
}

header { display: flex; align-items: center; gap: 0.25rem; margin-bottom: -0.25rem; }
p { margin: 0; }
.whereabouts { flex: 1; color: #b7c5d2; font-weight: 600; }

.blind { padding: 0.75rem 1rem 0.875rem; border-radius: 0.75rem; background: #0c1620; }

/* Every name takes the same room, so that the buttons stay under the guide's thumbs. */
.blind h2 {
  overflow: hidden;
  align-content: center;
  height: 2.25rem;
  margin: -0.25rem 0 0.375rem;
  color: var(--amber);
  font-size: 1.5rem;
  font-weight: 800;
  letter-spacing: 0.05em;
  line-height: 1.15;
  text-align: center;
  text-transform: uppercase;
  overflow-wrap: anywhere;
}
.blind h2.long { font-size: 1rem; line-height: 1.125; }

.line {
  display: flex;
  justify-content: space-between;
  background: linear-gradient(#3d4f60 0 0) center / 100% 2px no-repeat;
}
.line i { flex: 0 1 0.5rem; height: 0.5rem; border-radius: 50%; background: #3d4f60; }
.line .passed { background: #b7c5d2; }
.line .here { flex-shrink: 0; background: var(--amber); scale: 1.5; }

.aboard { display: grid; grid-template-columns: minmax(0, 9.5rem) minmax(9.5rem, 1fr); align-items: center; gap: 1rem; }
.aboard p { display: grid; white-space: nowrap; color: #b7c5d2; }
.picture { position: relative; align-self: stretch; align-content: center; }
.sign { position: absolute; inset: 0; display: grid; align-content: center; border-radius: 0.75rem; background: #c62f22; font-size: 0.9375rem; line-height: 1.2; text-align: center; }
.sign small { color: inherit; }
.load { color: #fff; font-size: 3rem; font-weight: 800; line-height: 1; }
.room { color: inherit; font-size: 0.9375rem; }
.room.full { color: #ff9d8a; font-weight: 600; }
b { font-variant-numeric: tabular-nums; }

.pads { display: grid; grid-template-columns: 1fr 1fr; gap: 0.625rem; }
.pad { display: grid; gap: 2px; overflow: hidden; border-radius: 0.875rem; }
.pad-offs { --pad: #9cc4ff; }
.pad-ons { --pad: #6fdccb; }
.pad-left_behind { --pad: #ff9d8a; grid-column: 1 / -1; grid-template-columns: 1fr 3.5rem; }
.pad button { height: auto; border: 0; border-radius: 0; box-shadow: none; outline-offset: -5px; }

.add {
  flex-direction: column;
  gap: 0;
  min-height: clamp(6rem, 15dvh, 9rem);
  background: var(--pad);
  color: #0c1620;
  font-size: 1.125rem;
  font-weight: 700;
  outline-color: #0c1620;
}
.add span { display: flex; align-items: center; gap: 0.375rem; }
.add b { font-size: 3rem; font-weight: 800; line-height: 1.1; }
.pad-left_behind .add { flex-direction: row; justify-content: space-between; min-height: 3.25rem; font-size: 1rem; }
.pad-left_behind b { font-size: 1.75rem; }
.take-back { min-height: 2.5rem; background: #2b3e50; color: var(--pad); font-size: 1rem; font-weight: 700; }
.take-back:disabled { color: #66798b; opacity: 1; }

.head-count {
  justify-content: space-between;
  height: auto;
  min-height: 3rem;
  padding-inline: 1rem;
  border: 2px solid var(--amber);
  border-radius: 0.875rem;
  background: none;
  color: var(--amber);
  font-size: 1rem;
  font-weight: 700;
}
.head-count span { display: flex; align-items: center; gap: 0.375rem; }
.head-count small { color: inherit; font-weight: 500; }
.head-count.overdue { background: var(--amber); color: #0c1620; }

.next {
  justify-content: space-between;
  height: auto;
  min-height: 3.75rem;
  padding: 0.5rem 1rem;
  border: 0;
  border-radius: 0.875rem;
  background: #f4f7fa;
  color: #0c1620;
  text-align: start;
}
.next span { display: grid; min-width: 0; line-height: 1.25; }
.next small { color: #4a5d6f; }
.next b { overflow: hidden; font-size: 1.125rem; text-overflow: ellipsis; }
.add:active, .next:active { filter: brightness(0.85); }
