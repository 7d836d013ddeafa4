.tip { display: flex; gap: 0.625rem; color: var(--muted-foreground) }
.tip :global(svg) { flex: none; margin-top: 0.15rem; color: var(--primary-text) }

.filters { display: flex; flex-wrap: wrap; align-items: center; justify-content: space-between; gap: 0.75rem 2rem }
.filters input { flex: 1 1 12rem; width: auto }
.paging { justify-content: space-between; margin-top: 1rem }
