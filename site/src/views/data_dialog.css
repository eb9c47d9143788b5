.data-dialog { width: 68rem; max-width: calc(100vw - 1.5rem) }

form { max-width: none; gap: 0.85rem }
h2 { margin: 0 }

.pair { display: grid; grid-template-columns: repeat(auto-fit, minmax(min(20rem, 100%), 1fr)); gap: 1.25rem }
.summary { display: flex; flex-wrap: wrap; gap: 0.1rem 0.5rem; overflow-wrap: anywhere }

footer { justify-content: end }
.example { margin-right: auto }
