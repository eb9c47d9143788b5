.legend,
.caption {
  position: absolute;
  margin: 0;
  padding: 0.35rem 0.7rem;
  border: 1px solid var(--border);
  border-radius: var(--radius);
  background: color-mix(in srgb, var(--card) 92%, transparent);
  pointer-events: none;
}

.legend {
  inset: auto auto 0.6rem 0.6rem;
  display: flex;
  flex-wrap: wrap;
  gap: 0.1rem 0.65rem;
  max-width: calc(100% - 9.5rem);
  font-size: 0.8rem;
  list-style: none;
}

.legend li { display: flex; align-items: center; gap: 0.35rem; margin: 0 }

i { width: 0.8rem; height: 0.8rem; border-radius: 2px }
.round { border-radius: 50% }
.key-one-hop { background: var(--one-hop) }
.key-two-hops { background: var(--two-hops); box-shadow: inset 0 0 0 1px var(--seam) }
.key-recoded { background: var(--primary) }
.key-same-code { box-shadow: inset 0 0 0 2px var(--reuse) }
.key-colliding { background: var(--collision) }
.key-confusing { background: var(--confusion) }
.key-confused { background: var(--confusion); clip-path: polygon(50% 0, 100% 100%, 0 100%) }

.caption { inset: 0.6rem auto auto 0.6rem; max-width: calc(100% - 1.2rem); border-color: var(--reuse) }
.caption strong { color: var(--reuse) }

@media (max-width: 52rem) {
  .legend { gap: 0 0.5rem; padding: 0.2rem 0.4rem; max-width: calc(100% - 10.5rem); font-size: 0.65rem }
  .caption { font-size: 0.8rem }
  i { width: 0.6rem; height: 0.6rem }
}
