.option {
  display: grid;
  flex: 1;
  grid-template-columns: 6.5rem minmax(0, 1fr) auto;
  align-items: center;
  gap: 0.5rem;
  padding-block: 0.25rem;
}

/* A name reads as plain text until it's pointed at. */
.name, .choice input { border-color: transparent; background: none; box-shadow: none; }
.name:hover, .choice input:hover { border-color: var(--input); }
.name { width: 100%; padding-inline: 0.4rem; font-weight: 600; text-overflow: ellipsis; }

.choices { display: flex; flex-wrap: wrap; align-items: center; gap: 0.4rem; }
.choices :global(ul) { gap: 0.4rem; min-height: 0; }
.choices :global(li) { gap: 0; padding: 0.1rem; background: var(--paper); }

.choice { display: flex; align-items: center; }

.choice input {
  field-sizing: content;
  width: auto;
  min-width: 1.5rem;
  max-width: 9rem;
  height: 1.9rem;
  min-height: 0;
  padding: 0 0.3rem;
}

.new { flex: 1 8.5rem; width: 0; max-width: 14rem; border-style: dashed; }

@media (max-width: 40rem) {
  .option { grid-template-columns: minmax(0, 1fr) auto; }
  .choices { grid-area: 2 / 1 / auto / -1; }
}
