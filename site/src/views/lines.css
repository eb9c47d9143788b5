path { fill: none; stroke-linecap: round }

.link-line { stroke: var(--primary-text); stroke-width: 1.5 }
.link-line.one-way { stroke-dasharray: 1 4; stroke-width: 2 }
.confusion-lines { stroke: light-dark(#dd8f00, #f2b640); stroke-width: 2.5; stroke-dasharray: 7 5 }
.collision-lines { stroke: var(--collision); stroke-width: 3.5 }

.reuse { stroke: var(--reuse); stroke-width: 1.5 }
.reuse circle { fill: var(--reuse); fill-opacity: 0.045 }
