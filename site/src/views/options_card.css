form { display: flex; flex-flow: row wrap; gap: 0.5rem; }
input { flex: 0 1 12rem; }
