.kept-banner {
  position: sticky;
  top: 0;
  z-index: 5;
  display: flex;
  flex-wrap: wrap;
  align-items: center;
  gap: 0.375rem 0.5rem;
  padding: 0.5rem clamp(0.625rem, 2.5vw, 1.25rem);
  border: 2px solid var(--counted);
  border-radius: 1.25rem;
  background: color-mix(in srgb, var(--amber) 25%, var(--card));
}

p { display: grid; flex: 1 1 19rem; min-width: 0; margin: 0; }
small { color: inherit; font-size: 0.75rem; }
.route-name { overflow: hidden; font-weight: 600; text-overflow: ellipsis; white-space: nowrap; }
