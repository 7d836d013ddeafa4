.filters { display: flex; flex-wrap: wrap; align-items: center; justify-content: space-between; gap: 0.75rem 2rem }
.filters input { flex: 1 1 12rem; width: auto }
.paging { justify-content: space-between; margin-top: 1rem }
