path {
  stroke: var(--seam);
  stroke-linejoin: round;
  vector-effect: non-scaling-stroke;
}

.patches { fill: var(--patch) }
.two-hops { fill: var(--two-hops) }
.one-hop { fill: var(--one-hop) }
.own { fill: var(--own); stroke: var(--primary-text); stroke-width: 2 }
.dots { stroke: var(--muted-foreground); stroke-width: 4; stroke-linecap: round }
