.sheet { max-height: max(20rem, 100dvh - 25rem); }
.sheet :global(table) { min-width: 68rem !important; }

.variant { white-space: normal; }
.variant, .value { display: inline-flex; align-items: center; gap: 0.45rem; }
.value b { padding: 0.1rem 0.45rem; border-radius: 0.4rem; font-variant-numeric: tabular-nums; }
.value { max-width: 100%; }

/* A long note may take two lines, which is as many as fit in a row. */
.value small {
  display: -webkit-box;
  -webkit-box-orient: vertical;
  -webkit-line-clamp: 2;
  overflow: hidden;
  color: var(--muted-foreground);
  line-height: 1.1;
  text-overflow: ellipsis;
  white-space: normal;
}
