@import "stet/look";

@palette { color: #0b7a53; gray: warm }

:root {
  --radius: 0.6rem;
  --font-heading: "Iowan Old Style", Charter, Georgia, "Liberation Serif", serif;
  --page-margin: max(1rem, 2vw, (100vw - 84rem) / 2);
  --background: var(--card);
  --paper: light-dark(#f7f4ec, #0e0d0b);
  --competing: #e0a010;
  --wrong: #e05548;
}

html, body { background: var(--paper); }

h1 { font-size: 1.9rem; }
h2 { font: 700 1.3rem var(--font-heading); }
h3 { font: 600 0.95rem var(--font-sans); }

.panel {
  display: grid;
  grid-template-columns: minmax(0, 1fr);
  gap: 0.9rem;
  padding: clamp(0.9rem, 2vw, 1.25rem);
  border: 1px solid var(--border);
  border-radius: 1rem;
  background: var(--card);
  overflow-wrap: break-word;
}

.panel > header {
  display: flex;
  flex-wrap: wrap;
  align-items: center;
  justify-content: space-between;
  gap: 0.6rem 1rem;
}

.panel > :is(h2, p), .panel > header > * { margin: 0; }

/* A tone says where a value came from, or what's wrong with it. */
[class*="tone-"] {
  border: 1px solid color-mix(in srgb, var(--tone) 28%, var(--card));
  background-color: color-mix(in srgb, var(--tint, var(--tone)) 13%, var(--card));
  color: var(--tone);
}

.tone-everything { --tone: light-dark(#22604a, #9bd9bf); --tint: #3fae7f; }
.tone-shared { --tone: light-dark(#1b549c, #9cc5fa); --tint: #3d8bf0; }
.tone-own { --tone: light-dark(#6634b0, #ccb0fa); --tint: #9355f0; }

.tone-competing {
  --tone: light-dark(#7a4a00, #fad27a);
  border-color: var(--competing);
  background-color: light-dark(#ffe9a8, #4a3808);
}

.tone-wrong {
  --tone: light-dark(#a51d1d, #ffb0a8);
  border-color: var(--wrong);
  background-color: light-dark(#ffdad5, #531b17);
}

.tone-missing { --tone: var(--muted-foreground); border: 1px dashed; background: none; }

.tone-withdrawn {
  --tone: var(--muted-foreground);
  background: repeating-linear-gradient(135deg, var(--card) 0 5px, var(--muted) 5px 8px);
}

/* A message may list many barcodes, and its button has to stay in view. */
.toast > span { max-height: 12rem; overflow-y: auto; }
