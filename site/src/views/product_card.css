.pair { display: flex; flex-wrap: wrap; gap: 0.75rem 1rem; }
.pair label { flex: 1 10rem; }
.pair label:first-child { flex: 5 15rem; }
