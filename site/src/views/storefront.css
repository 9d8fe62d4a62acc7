.storefront { display: flex; flex-wrap: wrap; gap: 1.25rem 2.5rem; }

.details {
  display: grid;
  flex: 1 20rem;
  align-content: start;
  gap: 0.9rem;
  min-width: 0;
  overflow-wrap: anywhere;
}

h3 { margin: 0; font: 700 1.8rem / 1.15 var(--font-heading); }
p { margin: 0; }

.asking-price { color: var(--primary-text); font-size: 1.6rem; font-weight: 700; }

.picker { display: flex; flex-wrap: wrap; gap: 0.35rem 0.5rem; }
.picker > span { width: 100%; font-weight: 600; }

button {
  min-width: 3rem;
  max-width: 100%;
  height: auto;
  min-height: 2.5rem;
  border: 1px solid var(--input);
  background: var(--card);
  white-space: normal;
}

button:hover { border-color: var(--primary); }

button[aria-pressed="true"] {
  border-color: var(--primary);
  background: var(--primary);
  color: var(--primary-foreground);
}

.clashes { border-style: dashed; color: var(--muted-foreground); text-decoration: line-through; }

.selection {
  display: flex;
  flex-wrap: wrap;
  align-items: center;
  justify-content: space-between;
  gap: 0.75rem;
  min-height: 6rem;
  padding: 0.6rem 1rem;
  border-radius: var(--radius);
  background: var(--paper);
}

.selection b { display: block; }
