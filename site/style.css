@import "stet/look";

@palette { color: #f2b632; gray: warm }

:root {
  --font-heading: "Iowan Old Style", "Palatino Linotype", Georgia, "Liberation Serif", serif;
  --gold: #f6c94c;
}

body { background: radial-gradient(120% 90% at 50% 0, #4d1612, #1f0b08 75%) no-repeat #1f0b08 }

/* The table is as wide as it can be while the whole page still fits the window. */
main {
  --table-width: max(26rem, (100dvh - 14.5rem) * 5 / 3);
  display: grid;
  grid-template-columns: minmax(0, var(--table-width)) min(20rem, 34vw);
  gap: 1rem 1.5rem;
  place-content: center;
  min-height: 100dvh;
  padding: 1rem 1.5rem;
  background: none;
}

main > header { display: flex; grid-column: 1 / -1; gap: 0.5rem; align-items: end }
main > header hgroup { margin-right: auto }

h1, h2 { color: var(--gold); font-family: var(--font-heading); letter-spacing: 0 }
h1 { font-size: 2rem }
h2 { font-size: 1.5rem }
aside h2 { margin: 0 }

.bench { position: relative; container-type: inline-size }

@media (max-width: 36rem), (max-width: 56rem) and (orientation: portrait) {
  main { grid-template-columns: minmax(0, 1fr); align-content: start; padding: 0.75rem }
  h1 { font-size: 1.6rem }
}
