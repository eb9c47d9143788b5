.filters { display: flex; align-items: center; gap: 0.5rem }
.directory { min-height: 10rem; max-height: 100dvh }

/* Four columns have to fit where three did. */
.directory.layered :global(:is(th, td)) { padding-inline: 0.3rem }
