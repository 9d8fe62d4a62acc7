.answer { align-content: start; gap: 0.25rem; grid-template-columns: minmax(0, 1fr); }
.caption { display: flex; align-items: center; gap: 0.4rem; overflow-wrap: anywhere; }

input { width: 100%; border-style: dashed; font-variant-numeric: tabular-nums; }
.given input { border-style: solid; font-weight: 600; }

/* The remark's line is kept free, so nothing shifts under a click as an answer is entered. */
small { min-height: 1lh; font-size: 0.78rem; }
