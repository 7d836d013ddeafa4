.mark { display: grid; flex: none; place-content: center; width: 2rem; height: 2rem; border-radius: 50%; background: var(--muted); color: var(--muted-foreground) }
.mark.lit { background: var(--tint); color: var(--primary-text) }
.message { margin-top: 0.375rem; padding: 0.625rem 0.875rem; border-radius: var(--radius); background: var(--tint) }
