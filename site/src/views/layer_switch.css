.layer-switch {
  display: flex;
  flex: none;
  align-items: center;
  gap: 0.6rem;
  padding: 0.25rem 1rem;
  overflow-x: auto;
  border-bottom: 1px solid var(--border);
  background: var(--background);
}

.segmented { flex: none; max-width: none }
