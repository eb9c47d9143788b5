.ranking { display: grid; gap: 2px; margin: 0 -0.4rem; padding: 0; list-style: none }
.ranking li { margin: 0 }

.offer {
  display: grid;
  grid-template-columns: auto minmax(0, 1fr) auto;
  align-items: center;
  gap: 0.15rem 0.6rem;
  width: 100%;
  padding: 0.3rem 0.4rem;
  border-radius: var(--radius);
  font-variant-numeric: tabular-nums;
}

.offer > :global(.code-tag) { grid-row: span 2 }
.offer:hover { background: var(--two-hops) }
.offer[aria-pressed="true"] { background: var(--two-hops); box-shadow: inset 0 0 0 1px var(--primary-text) }

.user {
  overflow: hidden;
  color: var(--muted-foreground);
  text-align: start;
  text-overflow: ellipsis;
  white-space: nowrap;
}

.bar { grid-column: 2 / -1; height: 3px; border-radius: 2px; background: var(--reuse) }
