.tip { display: flex; gap: 0.625rem; color: var(--muted-foreground) }
.tip :global(svg) { flex: none; margin-top: 0.15rem; color: var(--primary-text) }
