h2, p { margin: 0; }
h2 { outline: none; }
