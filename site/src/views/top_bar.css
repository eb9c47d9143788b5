.top-bar {
  display: flex;
  align-items: center;
  gap: 0.5rem;
  padding: 0.6rem 1rem;
  border-bottom: 1px solid var(--border);
}

.top-bar .logo { width: 1.75rem; height: 1.75rem; margin-right: 0.25rem; color: var(--primary-text) }
.top-bar hgroup { flex: 1; min-width: 0 }
.top-bar h1 { font-size: 1rem; line-height: 1.25 }
.top-bar p { margin: 0; font-size: 0.8rem }
.top-bar .badge { margin-right: 0.4rem; padding-block: 0; min-height: 0; font-size: 0.75rem }

@media (max-width: 52rem) {
  .top-bar { flex-wrap: wrap; gap: 0.4rem; padding: 0.5rem 0.75rem }
  .top-bar hgroup { flex-basis: calc(100% - 9rem) }
  .top-bar button:has(.words) { flex: 1 1 auto; padding-inline: 0.4rem }
}
