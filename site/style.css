@import "stet/look";

@palette { color: #cf3328; gray: warm }

/* Each kind of figure has one color, wherever it's shown. */
:root {
  --bus: #dc3b2f;
  --amber: #ffc53d;
  --load: light-dark(#17897f, #4cc7b8);
  --curb: light-dark(#d43d2a, #ff8a73);
  --counted: light-dark(#e9a400, #ffc53d);
  --extra: light-dark(#6a48c9, #b7a1ff);
  --radius: 0.625rem;
}

body { background: light-dark(#f7f2e9, #10161c); }
