.comment { flex-wrap: nowrap; align-items: start; column-gap: 0.75rem }
.author { display: flex; flex-wrap: wrap; align-items: baseline; gap: 0 0.5rem }
.composer { padding: 1rem }
