.vote-total {
  display: grid;
  place-content: center;
  flex: none;
  min-width: 3.5rem;
  height: 3.5rem;
  padding-inline: 0.375rem;
  border-radius: var(--radius);
  background: var(--tint);
  color: var(--primary-text);
  line-height: 1.1;
  text-align: center;
}
.vote-total.closed { background: var(--muted); color: var(--muted-foreground) }
.vote-total b { font-size: 1.25rem; font-variant-numeric: tabular-nums }
.vote-total small { color: inherit; font-size: 0.7rem }

.vote-buttons {
  display: flex;
  align-items: center;
  flex: none;
  width: fit-content;
  border: 1px solid var(--border);
  border-radius: 2rem;
  background: var(--card);
}
.vote-buttons:not(:has(button)) { display: none }
.vote-buttons button { border: 0; border-radius: inherit; background: none; box-shadow: none }
.vote-buttons button:hover { background: color-mix(in srgb, var(--gold) 30%, transparent) }
.vote-buttons.backed { border-color: var(--gold); background: var(--gold-tint) }
.vote-buttons.backed button { padding-inline: 0.625rem }
.vote-buttons.spent .place { color: var(--muted-foreground) }
.mine { padding-inline: 0.125rem; font-weight: 600; font-variant-numeric: tabular-nums; white-space: nowrap }
.mine:last-child { padding-inline-end: 0.875rem }

.tokens { display: flex; flex-wrap: wrap; gap: 0.3rem }
.token { width: 1.125rem; height: 1.125rem; border: 1.5px dashed var(--input); border-radius: 50% }
.token.spare { border: 1.5px solid var(--gold-edge); background: var(--gold) }

.balance { --gap: 0.625rem }
.balance b { font-size: 1.75rem; line-height: 1 }
