.back { display: flex; align-items: center; gap: 0.375rem; width: fit-content; color: var(--muted-foreground); text-decoration: none }
.heading { display: flex; flex-wrap: wrap; align-items: center; justify-content: end; gap: 0.5rem 1rem }
.heading > div { display: grid; flex: 1 1 14rem; gap: 0.375rem; min-width: 0 }
h1 { margin: 0; overflow-wrap: anywhere }

.panel:has(.notice) { overflow: hidden; border-color: var(--primary) }
.notice { display: flex; align-items: center; gap: 0.5rem; padding: 0.625rem 1rem; background: var(--tint); color: var(--primary-text); font-weight: 500 }
