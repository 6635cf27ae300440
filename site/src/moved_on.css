h2, p { margin: 0; overflow-wrap: anywhere; }
button { width: 100%; min-height: 3rem; }
