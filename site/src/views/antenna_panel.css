.code-form { display: flex; flex-flow: row wrap; align-items: center; gap: 0.4rem }
.code-form input { flex: 1; width: 6rem; min-width: 0 }
.code-form p { flex-basis: 100% }
.verdict { display: flex; align-items: center; gap: 0.4rem }
