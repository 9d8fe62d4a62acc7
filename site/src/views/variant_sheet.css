section { display: grid; gap: 0.5rem; padding-top: 0.8rem; border-top: 1px solid var(--border); }

h2 { flex: 1; margin: 0; overflow-wrap: anywhere; }
h3, li { display: flex; align-items: center; justify-content: space-between; gap: 1rem; margin: 0; }
h3 span { padding: 0.2rem 0.6rem; border-radius: 0.5rem; overflow-wrap: anywhere; }

.ladder {
  display: grid;
  gap: 0.15rem;
  margin: 0;
  padding: 0 0 0 0.7rem;
  border-inline-start: 2px solid var(--border);
}

li:has(s) { color: var(--muted-foreground); }
.total { padding-top: 0.15rem; border-top: 1px solid var(--border); }
