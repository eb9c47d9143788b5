.diagram {
  position: relative;
  flex: 1;
  min-height: 0;
  overflow: hidden;
  background: var(--paper);
}

#diagram {
  position: absolute;
  inset: 0;
  cursor: pointer;
  touch-action: none;
  user-select: none;
  outline-offset: -2px;
}

#diagram.placing { cursor: crosshair }
svg { display: block; width: 100%; height: 100% }
svg.on-top { position: absolute; inset: 0; z-index: 1; pointer-events: none }
