.room { display: grid; grid-template-columns: minmax(0, 1fr) }

/* What's inside can still grow, but spills over instead of pushing. */
.kept { height: var(--kept-height) }

/* A card that spilled past the page's end would bring a scroll bar, and narrow the table. */
main { overflow-y: clip }
