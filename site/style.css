@import "stet/look";

@palette { color: #0b7a8c; gray: cool }

/* The diagram and the panel share these, so a color means the same thing in both. */
:root {
  --font-size: 14px;
  --paper: light-dark(#e9eef0, #0c1316);
  --patch: light-dark(#fafcfc, #162025);
  --seam: light-dark(#cbd7db, #2c3c43);
  --two-hops: light-dark(#d9eef1, #17343c);
  --one-hop: light-dark(#a5d9e1, #1a515d);
  --own: light-dark(#5fbccb, #1f7b8c);
  --badge-edge: light-dark(#74878f, #72868f);
}

.planner {
  display: grid;
  grid-template-rows: auto minmax(0, 1fr);
  height: 100dvh;
}

.planner > main { display: grid }

.top-bar {
  display: flex;
  align-items: center;
  gap: 0.5rem;
  padding: 0.6rem 1rem;
  border-bottom: 1px solid var(--border);
}

.top-bar .logo { width: 1.75rem; height: 1.75rem; margin-right: 0.25rem; color: var(--primary-text) }
.top-bar hgroup { flex: 1; min-width: 0 }
.top-bar h1 { font-size: 1rem; line-height: 1.25 }
.top-bar p { margin: 0; font-size: 0.8rem }
