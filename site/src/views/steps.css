.steps {
  gap: 0.15rem;
  padding: 0.3rem;
  border: 1px solid var(--border);
  border-radius: 2rem;
  background: var(--card);
  box-shadow: none;
}

.steps :global([role="tab"]) {
  position: relative;
  gap: 0.45rem;
  height: auto;
  padding: 0.4rem 0.9rem 0.4rem 0.5rem;
  border: 0;
  border-radius: 2rem;
  box-shadow: none;
}

.steps :global([aria-selected="true"]) {
  background: var(--primary);
  color: var(--primary-foreground);
}

.step-number {
  display: grid;
  place-items: center;
  width: 1.4rem;
  height: 1.4rem;
  border: 1px solid;
  border-radius: 50%;
  font-size: 0.75rem;
}

.problem-count { padding: 0 0.4rem; border-radius: 1rem; font-size: 0.75rem; font-weight: 700; }

.next { align-self: end; justify-self: end; }

@media (max-width: 44rem) {
  .problem-count { position: absolute; inset: 0.15rem 0.15rem auto auto; }
  .steps { width: 100%; border-radius: 1rem; }

  .steps :global([role="tab"]) {
    flex: 1;
    flex-direction: column;
    gap: 0.2rem;
    padding: 0.4rem 0;
    border-radius: 0.7rem;
    font-size: 0.75rem;
  }
}
