.frame { display: grid; grid-template-columns: minmax(0, 1fr); gap: inherit; }
.frame > :global(:first-child), p { grid-area: 1 / 1; }
.frame > :global(:first-child) { margin-bottom: 0.5rem; }

/* It hangs in the gap under the box, so it covers no line, and nothing moves when it comes or goes. */
p {
  z-index: 3;
  display: flex;
  align-items: center;
  place-self: end center;
  gap: 0.3rem;
  margin: 0 0 -0.8rem;
  padding: 0.1rem 0.75rem;
  border-radius: 1rem;
  background: var(--primary);
  color: var(--primary-foreground);
  font-size: 0.85rem;
  font-weight: 600;
  pointer-events: none;
}
