.stack :global(.problem) { border-inline-start: 4px solid var(--wrong); }
.stack :global(.problem.competing) { border-inline-start-color: var(--competing); }

.all-clear { justify-items: center; padding-block: 3rem; text-align: center; }
.all-clear :global(svg) { width: 3.5rem; height: 3.5rem; color: var(--primary-text); }
