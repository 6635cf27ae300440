.numbered { display: inline-flex; max-width: 100%; }
.typed { overflow: hidden; text-overflow: ellipsis; }
.suffix { flex: none; white-space: pre; }
