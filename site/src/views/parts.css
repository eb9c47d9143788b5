.code-tag {
  display: inline-grid;
  flex: none;
  place-items: center;
  min-width: 1.75rem;
  height: 1.75rem;
  padding-inline: 0.2rem;
  border: 1px solid var(--badge-edge);
  border-radius: 1rem;
  background: var(--card);
  color: var(--foreground);
  font-size: 0.8rem;
  font-weight: 600;
  font-variant-numeric: tabular-nums;
}

.code-tag.blank { border: 1.5px dashed var(--primary-text); color: var(--primary-text) }

.antenna-button {
  display: inline-flex;
  align-items: center;
  gap: 0.35rem;
  width: auto;
  max-width: 100%;
  padding: 0.15rem 0.6rem 0.15rem 0.15rem;
  border: 1px solid var(--border);
  border-radius: 2rem;
  background: var(--card);
}

.antenna-button:hover { background: var(--two-hops) }
.antenna-button[aria-pressed="true"] { border-color: var(--primary-text); background: var(--one-hop) }
.name { overflow: hidden; text-overflow: ellipsis; white-space: nowrap }
