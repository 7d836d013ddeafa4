.idea {
  display: flex;
  flex-wrap: wrap;
  align-items: center;
  justify-content: end;
  gap: 0.5rem 1rem;
  padding: 0.875rem 1rem;
}
.rank { min-width: 1.25rem; color: var(--muted-foreground); font-weight: 600; text-align: center }
.words { display: grid; flex: 1 1 12rem; gap: 0.2rem; min-width: 0 }
.summary { overflow: hidden; color: var(--muted-foreground); text-overflow: ellipsis; white-space: nowrap }

.byline {
  display: flex;
  flex-wrap: wrap;
  align-items: center;
  gap: 0.25rem 0.875rem;
  margin: 0;
  color: var(--muted-foreground);
  font-size: 0.8rem;
}

.count { display: flex; align-items: center; gap: 0.25rem }

@media (max-width: 40rem) {
  .idea { align-items: start; column-gap: 0.75rem }
  .rank { display: none }
}
