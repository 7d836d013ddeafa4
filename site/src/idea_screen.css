.back { display: flex; align-items: center; gap: 0.375rem; width: fit-content; color: var(--muted-foreground); text-decoration: none }
.sections { --gap: 2rem }
.heading { display: flex; align-items: start; gap: 1rem }
.heading > div { display: grid; gap: 0.375rem; min-width: 0 }
h1 { overflow-wrap: anywhere }

.panel:has(.notice) { overflow: hidden; border-color: var(--primary) }
.notice { display: flex; align-items: center; gap: 0.5rem; padding: 0.625rem 1rem; background: var(--tint); color: var(--primary-text); font-weight: 500 }
