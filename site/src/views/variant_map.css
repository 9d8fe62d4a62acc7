.tiles { max-height: max(20rem, 100dvh - 21rem); border: 0; }
.tiles :global(td) { height: auto; padding: 2px; border: 0; }
.tiles :global(th) { padding-inline: 0.6rem; border: 0; background: var(--card); box-shadow: none; }
.tiles :global(th), .tiles :global(th *) { overflow-wrap: anywhere; white-space: normal; }
.tiles :global(tr) { --row-background: var(--card); border: 0; }

.line {
  display: flex;
  align-items: center;
  gap: 0.4rem;
  padding-inline: 0.2rem;
  font-size: 0.8rem;
  line-height: 1.2;
  white-space: normal;
}

.tile {
  position: relative;
  display: grid;
  grid-template-columns: minmax(0, 1fr);
  align-content: center;
  gap: 0;
  width: 100%;
  min-width: 7.2rem;
  height: 3.1rem;
  padding: 0 0.5rem;
  border-radius: 0.5rem;
  contain: inline-size;
  line-height: 1.3;
  text-align: start;
  transition: background-color 0.3s, opacity 0.15s;
}

.figure { display: flex; align-items: center; gap: 0.25rem; }
.dimmed { opacity: 0.3; }

.tile b, .tile small {
  overflow: hidden;
  color: inherit;
  text-overflow: ellipsis;
  white-space: nowrap;
}

.tile b { font-size: 0.83rem; font-variant-numeric: tabular-nums; }
.tile small { font-size: 0.72rem; }

.legend {
  display: flex;
  flex-wrap: wrap;
  gap: 0.25rem 0.9rem;
  margin: 0;
  padding: 0;
  color: var(--muted-foreground);
  font-size: 0.78rem;
}

.legend li { display: flex; align-items: center; gap: 0.3rem; margin: 0; }
.legend i { width: 0.8rem; height: 0.8rem; border-radius: 0.2rem; }
