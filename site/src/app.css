main {
  display: grid;
  grid-template-columns: minmax(0, 1fr);
  gap: 1.1rem;
  padding: 1.25rem var(--page-margin) 4rem;
}

header {
  display: flex;
  flex-wrap: wrap;
  align-items: center;
  justify-content: space-between;
  gap: 1rem;
}

h1 { outline: none; }
main > :global([role="tabpanel"]) { padding: 0; }

.beside-map { display: grid; grid-template-columns: minmax(0, 1fr); align-items: start; gap: 1rem; }

@media (min-width: 68rem) {
  .beside-map { grid-template-columns: minmax(0, 6fr) minmax(0, 5fr); }
  .beside-map > :global(.map) { position: sticky; top: 1rem; }
}

/* The map's five columns need 600px, for the names and four barcodes, and it may have a scroll bar. */
@media (min-width: 85rem) {
  .beside-map { grid-template-columns: minmax(0, 1fr) 42rem; }
}
