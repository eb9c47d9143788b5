.board {
  display: grid;
  grid-template-columns: repeat(12, minmax(0, 1fr));
  gap: 2px;
  max-height: 10.5rem;
  overflow-y: auto;
}

.board button {
  height: 1.75rem;
  padding: 0;
  border-radius: 4px;
  font-size: 0.78rem;
  font-variant-numeric: tabular-nums;
  text-align: center;
  white-space: nowrap;
}

.is-free { background: var(--card); box-shadow: inset 0 0 0 1px var(--badge-edge); font-weight: 600 }
.is-on_neighbor { background: var(--one-hop) }
.is-two_hops_away { background: var(--two-hops) }
.is-reserved { background: repeating-linear-gradient(135deg, var(--seam) 0 1px, transparent 1px 4px) }
button:is(.is-on_neighbor, .is-two_hops_away) { text-decoration: line-through }

.board button:enabled:hover { box-shadow: inset 0 0 0 2px var(--reuse) }
.board [aria-pressed="true"] { background: var(--primary); color: var(--primary-foreground) }

.tally {
  display: flex;
  flex-wrap: wrap;
  gap: 0 0.7rem;
  margin: 0;
  padding: 0;
  color: var(--muted-foreground);
  font-size: 0.75rem;
  list-style: none;
}

.tally li { display: flex; align-items: center; gap: 0.25rem; margin: 0 }
.tally i { width: 0.7rem; height: 0.7rem; border-radius: 2px }
