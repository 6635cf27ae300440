.alert { display: flex; flex-wrap: wrap; gap: 0.5rem; margin: 0.5rem 0 0; }
p { flex: 1 0 100%; margin: 0; }
