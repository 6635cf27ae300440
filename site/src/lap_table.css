.lap-table { display: grid; grid-template-columns: minmax(0, 1fr); gap: 0.5rem; }
.lap-table p { font-size: 0.8125rem; }

.opening { display: flex; align-items: center; justify-content: end; gap: 0.5rem; padding-inline: 1rem; }

.stop-name { display: flex; align-items: baseline; gap: 0.5rem; }
/* A word is only broken if it would push the Load, with its Full mark, off a phone's screen. */
.stop-name span { max-width: calc(100vw - 17rem); overflow-wrap: break-word; white-space: normal; }
.stop-number { flex: 0 0 1.125rem; color: var(--muted-foreground); text-align: end; }
.departed { margin-inline-start: auto; color: var(--muted-foreground); font-size: 0.75rem; white-space: nowrap; }

.fix:not(.zero) { padding: 0.0625rem 0.25rem; margin-inline-end: -0.25rem; border-radius: 0.25rem; background: color-mix(in srgb, var(--counted) 24%, transparent); font-weight: 600; }
.load-cell { display: inline-flex; align-items: baseline; gap: 0 0.375rem; }
.full-mark { padding: 0 0.25rem; border-radius: 0.25rem; background: var(--curb); color: var(--card); font-size: 0.6875rem; font-weight: 700; }
.waiting { color: var(--curb); font-weight: 700; }
.zero { color: var(--muted-foreground); font-weight: 400; opacity: 0.7; }

.count {
  min-width: 2.25rem;
  height: 1.625rem;
  min-height: 0;
  padding: 0 0.375rem;
  border: 0;
  border-radius: 1rem;
  background: none;
  box-shadow: none;
  color: var(--muted-foreground);
  vertical-align: middle;
}
.count:hover { background: var(--muted); }
.count.made { background: var(--amber); color: #0c1620; font-weight: 700; }

@media (max-width: 36rem) {
  .departed { display: none; }
  .stop-name { gap: 0.25rem; }
  .load-cell { flex-direction: column-reverse; align-items: end; }
}
