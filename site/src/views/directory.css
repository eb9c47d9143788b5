.filters { display: flex; align-items: center; gap: 0.5rem }
.directory { min-height: 10rem; max-height: 100dvh }
