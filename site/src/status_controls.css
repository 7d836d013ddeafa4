.statuses { display: grid; grid-template-columns: 1fr 1fr; gap: 0.5rem }
.statuses button { justify-content: start }
.statuses [aria-pressed=true] { background: var(--primary); color: var(--primary-foreground) }
