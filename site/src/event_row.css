.event { align-items: start; column-gap: 0.75rem }
.mark { display: grid; place-content: center; width: 2rem; height: 2rem; border-radius: 50%; background: var(--muted); color: var(--muted-foreground) }
.sentence { padding-top: 0.35rem; color: var(--muted-foreground) }
.reason { margin-top: 0.375rem; padding: 0.625rem 0.875rem; border-radius: var(--radius); background: var(--tint) }
