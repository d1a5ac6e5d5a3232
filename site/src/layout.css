.room { display: grid; grid-template-columns: minmax(0, 1fr) }

/* What's inside can still grow, but spills over instead of pushing. */
.kept { height: var(--kept-height) }
