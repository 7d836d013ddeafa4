.panel { overflow: hidden }
.update { flex-wrap: nowrap; align-items: start; column-gap: 0.75rem }
.unread { box-shadow: inset 3px 0 var(--primary) }
.mark { display: grid; flex: none; place-content: center; width: 2rem; height: 2rem; border-radius: 50%; background: var(--muted); color: var(--muted-foreground) }
.unread .mark { background: var(--tint); color: var(--primary-text) }
.sentence { padding-top: 0.25rem }
.unread a { font-weight: 600 }
.message { margin-top: 0.375rem; padding: 0.625rem 0.875rem; border-radius: var(--radius); background: var(--tint) }
