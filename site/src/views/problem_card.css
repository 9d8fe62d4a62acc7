.affected {
  display: flex;
  flex-wrap: wrap;
  align-items: center;
  gap: 0.35rem;
  max-height: 11rem;
  margin: -3px;
  padding: 3px;
  overflow: auto;
}

.affected button { border-radius: 1rem; font-weight: 400; }

button { max-width: 100%; height: auto; overflow-wrap: anywhere; white-space: normal; }

.remedy {
  display: grid;
  grid-template-columns: repeat(auto-fill, minmax(14rem, 1fr));
  gap: 0.8rem;
  padding: 0.8rem;
  border-radius: var(--radius);
  background: var(--paper);
}

.remedy button { border: 1px solid var(--input); background: var(--card); }
.remedy button:hover:enabled { border-color: var(--primary); color: var(--primary-text); }

form, .offer { display: flex; flex-flow: row wrap; grid-column: 1 / -1; gap: 0.4rem; }
form b, .offer p { width: 100%; margin: 0; font-weight: 500; }
form input { flex: 1 7rem; width: 0; }
form small { color: var(--muted-foreground); }
