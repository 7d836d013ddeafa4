.event { align-items: start; column-gap: 0.75rem }
.sentence { padding-top: 0.35rem; color: var(--muted-foreground) }
