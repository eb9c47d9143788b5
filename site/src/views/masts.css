text { text-anchor: middle }

.pole { fill: var(--foreground) }
.tower-name { font-size: 11px; font-weight: 500; fill: var(--muted-foreground) }

/* Its outline hides the dots and lines behind it. diagram/sign.stet has the room that it takes. */
.selected-tower .tower-name {
  font-weight: 700;
  fill: var(--foreground);
  stroke: var(--card);
  stroke-width: 6;
  stroke-linejoin: round;
  paint-order: stroke;
  translate: 0 2px;
}

/* A badge that lies over a button takes the click. */
.selected-tower .antenna circle { pointer-events: auto }

.antenna {
  --edge: var(--badge-edge);
  --face: var(--card);
  --ink: var(--foreground);
}

.antenna line { stroke: var(--edge); stroke-width: 2.5 }
.antenna circle { fill: var(--face); stroke: var(--edge); stroke-width: 1.25; transition: fill 0.2s }

.antenna text {
  font-size: 12px;
  font-weight: 600;
  fill: var(--ink);
  dominant-baseline: central;
}

.antenna text.long { font-size: 10px; letter-spacing: -0.03em }

.changed { --edge: var(--primary); --face: var(--primary); --ink: var(--primary-foreground) }
.confusing { --edge: var(--confusion-text); --face: var(--confusion); --ink: #231500 }
.colliding { --edge: var(--collision); --face: var(--collision); --ink: light-dark(#fff, #2a0508) }
.blank { --edge: var(--primary-text); --ink: var(--primary-text) }
.blank circle { stroke-dasharray: 3 2.4; stroke-width: 1.75 }
.antenna.same-code circle { stroke: var(--reuse); stroke-width: 4 }
.antenna.selected circle { stroke: var(--foreground); stroke-width: 3; stroke-dasharray: none }

.confused { fill: var(--confusion); stroke: #231500; stroke-width: 1.2; stroke-linecap: round; stroke-linejoin: round }
