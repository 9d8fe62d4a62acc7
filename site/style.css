@import "stet/look";

@palette { color: #0b7a53; gray: warm }

:root {
  --radius: 0.6rem;
  --font-heading: "Iowan Old Style", Charter, Georgia, "Liberation Serif", serif;
  --page-margin: max(1rem, 2vw, (100vw - 84rem) / 2);
  --paper: light-dark(#f7f4ec, #161512);
}

body { background: var(--paper); }

main { padding: 1.25rem var(--page-margin) 4rem; }

h1 { font-size: 1.9rem; }
h2 { font-size: 1.3rem; }
h3 { font: 600 0.95rem var(--font-sans); }

.panel {
  display: grid;
  grid-template-columns: minmax(0, 1fr);
  gap: 0.9rem;
  padding: clamp(0.9rem, 2vw, 1.25rem);
  border: 1px solid var(--border);
  border-radius: 1rem;
  background: var(--card);
  overflow-wrap: break-word;
}

.panel > header {
  display: flex;
  flex-wrap: wrap;
  align-items: center;
  justify-content: space-between;
  gap: 0.6rem 1rem;
}
