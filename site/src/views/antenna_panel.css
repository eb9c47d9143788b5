.code-form { display: flex; flex-flow: row wrap; align-items: center; gap: 0.4rem }
.code-form input { flex: 1; width: 6rem; min-width: 0 }
.code-form p { flex-basis: 100% }
.verdict { display: flex; align-items: center; gap: 0.4rem }
.verdict.layered { min-height: 2lh; margin-block: -0.5lh }

.layer-groups { display: grid; grid-template-columns: fit-content(25%) minmax(0, 1fr); gap: 0.5rem }
.layer-group { display: grid; grid-column: 1 / -1; grid-template-columns: subgrid; align-items: baseline }
