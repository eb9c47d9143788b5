.diagram {
  position: relative;
  flex: 1;
  min-height: 0;
  overflow: hidden;
  background: var(--paper);
}

svg {
  position: absolute;
  inset: 0;
  width: 100%;
  height: 100%;
  cursor: pointer;
  touch-action: none;
  user-select: none;
  outline-offset: -2px;
}

svg.placing { cursor: crosshair }
svg.on-top { z-index: 1; pointer-events: none }
