.conflicts { margin: 0 0 -0.5rem; padding: 0; list-style: none; outline: none }

.conflict {
  --tone: var(--confusion);
  --tone-text: var(--confusion-text);
  display: grid;
  grid-template-columns: minmax(0, 1fr);
  gap: 0.45rem;
  margin: 0 0 0.5rem;
  padding: 0.6rem 0.75rem;
  border: 1px solid color-mix(in srgb, var(--tone) 45%, transparent);
  border-radius: var(--radius);
  background: color-mix(in srgb, var(--tone) 9%, transparent);
}

.conflict.collision { --tone: var(--collision); --tone-text: var(--collision) }
.conflict strong { color: var(--tone-text) }
