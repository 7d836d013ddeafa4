/* The figures read as a sum: spare + placed = allowance. */
.sum { display: flex; flex-wrap: wrap; align-items: center; justify-content: space-between; gap: 1rem 2rem }
dl { display: flex; gap: 3rem; margin: 0 }
dl > div { position: relative; text-align: center }
dl > div + div::before { position: absolute; inset-inline-start: -2rem; bottom: 0.25rem; color: var(--muted-foreground); font-size: 1.5rem; content: "+" }
dl > div:last-child::before { content: "=" }
dt { color: var(--muted-foreground) }
dd { margin: 0; font-size: 2rem; font-weight: 650; line-height: 1.3 }

.panel { overflow: hidden }
.trail { display: flex; gap: 0.625rem; padding: 0.625rem 1rem; background: color-mix(in srgb, var(--muted) 45%, var(--card)); color: var(--muted-foreground) }
.trail p { min-width: 0 }
.trail :global(svg) { flex: none; margin-top: 0.15rem }
