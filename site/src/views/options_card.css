form { display: flex; flex-flow: row wrap; gap: 0.5rem; }
input { width: 12rem; }
