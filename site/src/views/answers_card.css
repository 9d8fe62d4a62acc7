.level {
  display: grid;
  grid-template-columns: 7.2rem minmax(0, 1fr);
  gap: 0.5rem 0.75rem;
  margin-bottom: -0.4rem;
  padding-top: 0.75rem;
  border-top: 1px solid var(--border);
}

h3 { margin: 0; font-size: 0.875rem; }

.fields {
  display: grid;
  grid-template-columns: repeat(auto-fill, minmax(9.2rem, 1fr));
  gap: 0.4rem 0.6rem;
}

form {
  display: flex;
  flex-flow: row wrap;
  grid-column: 1 / -1;
  gap: 0.5rem;
  margin-bottom: 0.4rem;
  padding: 0.6rem;
  border-radius: var(--radius);
  background: var(--paper);
}

form select, form input { flex: 1 8rem; width: 0; }

@media (max-width: 40rem) {
  .level { grid-template-columns: minmax(0, 1fr); }
}
