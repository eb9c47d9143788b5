@import "stet/look";

@palette { color: #0b7a8c; gray: cool }

/* The diagram and the panel share these, so a color means the same thing in both. */
:root {
  --font-size: 14px;
  --paper: light-dark(#e9eef0, #0c1316);
  --patch: light-dark(#fafcfc, #162025);
  --seam: light-dark(#cbd7db, #2c3c43);
  --two-hops: light-dark(#d9eef1, #17343c);
  --one-hop: light-dark(#a5d9e1, #1a515d);
  --own: light-dark(#5fbccb, #1f7b8c);
  --badge-edge: light-dark(#74878f, #72868f);
  --collision: light-dark(#d12b3a, #ff7a84);
  --confusion: light-dark(#f7b733, #f2b640);
  --confusion-text: light-dark(#9a5f00, #f2b640);
  --reuse: light-dark(#7048c8, #b49af5);
}

.planner {
  display: grid;
  grid-template-rows: auto minmax(0, 1fr);
  height: 100dvh;
}

.planner > main { display: grid; grid-template-columns: minmax(0, 1fr) 26rem }
.stage { display: flex; flex-direction: column; min-height: 0 }

aside {
  display: flex;
  flex-direction: column;
  min-height: 0;
  border-left: 1px solid var(--border);
}

.panel {
  display: flex;
  flex: 1;
  flex-direction: column;
  gap: 1.1rem;
  margin: 0;
  padding: 1rem;
  overflow-y: auto;
  overflow-wrap: anywhere;
}

.panel :is(h2, h3, p) { margin-block: 0 }
.panel section { display: grid; grid-template-columns: minmax(0, 1fr); gap: 0.5rem; outline: none }
.panel header { display: flex; align-items: center; justify-content: space-between; gap: 0.5rem }
.panel header button { flex: none }
.panel h2 { font-size: 1.2rem; line-height: 2rem }
.panel h3 { font-size: 0.95rem }
.panel .hint { color: var(--muted-foreground); font-size: 0.85rem }
.panel header + .hint { margin-top: -0.4rem }
.chips { display: flex; flex-wrap: wrap; align-items: center; gap: 0.35rem }
aside [role="tablist"] { flex: none; padding-inline: 1rem }
aside [role="tab"] { min-height: 2.75rem }

/* A message after a fill can name sixty antennas. */
.toast { max-height: 35dvh; overflow-y: auto; align-items: safe center }

/* On a phone the diagram stays in view, and the panel scrolls under it. */
@media (max-width: 52rem) {
  .planner { display: block; height: auto }
  .planner > main { display: block }
  .stage { position: sticky; top: 0; z-index: 2; height: 42dvh }
  aside { min-height: 58dvh; border-left: none; border-top: 1px solid var(--border) }
  .panel { overflow-y: visible }
  html { scroll-padding-top: 44dvh }
}
