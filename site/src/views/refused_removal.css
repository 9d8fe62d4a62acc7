.refusal {
  padding: 0.8rem;
  border: 1px solid var(--competing);
  border-radius: var(--radius);
  background: var(--paper);
  outline: none;
}

header { display: flex; align-items: start; justify-content: space-between; gap: 0.5rem; }
p, li { min-width: 0; margin: 0; }
ul { display: grid; gap: 0.35rem; margin: 0; padding: 0; list-style: none; }
li:first-child { margin-top: 0.6rem; }

li button {
  flex-wrap: wrap;
  justify-content: start;
  width: 100%;
  height: auto;
  border: 1px solid var(--input);
  background: var(--card);
  overflow-wrap: anywhere;
  text-align: start;
  white-space: normal;
}

li button:hover { border-color: var(--primary); }
