.backers { max-height: 14rem; margin: 0; padding: 0; overflow-y: auto; list-style: none }
.backers li { display: flex; justify-content: space-between; gap: 1rem }
.backers span { min-width: 0 }
.note { display: grid; grid-template-columns: 1fr auto; align-items: center; padding: 0.625rem 0.25rem 0.25rem 0.75rem; border-radius: var(--radius); background: var(--muted) }
.note p { grid-column: 1 / -1 }
