.extra-mark { display: inline-flex; flex: none; }
.extra-mark :global(svg) { width: 0.85rem; height: 0.85rem; }
