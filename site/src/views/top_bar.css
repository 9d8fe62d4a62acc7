header {
  display: flex;
  align-items: center;
  gap: 0.4rem;
  padding: 1.1rem var(--page-margin) 0.6rem;
  border-bottom: 1px solid var(--border);
  /* The stripes are a market stall's awning. */
  background:
    repeating-linear-gradient(90deg, #0b7a53 0 2.5rem, #ffcf33 2.5rem 5rem)
      top / 100% 0.5rem no-repeat,
    var(--card);
}

.brand {
  display: flex;
  align-items: center;
  gap: 0.45rem;
  margin-inline-end: auto;
  color: var(--primary-text);
  font: 700 1.35rem var(--font-heading);
}

.brand small { color: var(--muted-foreground); font: 0.85rem var(--font-sans); }
