blockquote {
  margin: 0;
  padding: 0;
  border: 0;
  color: #fff3d6;
  font: italic 1.1rem / 1.35 var(--font-heading);
}

ul { display: grid; gap: 0.5rem; margin: 0; padding: 0; list-style: none }

li { display: flex; gap: 0.7rem; align-items: center; margin: 0; color: #ff9373; line-height: 1.3 }
.pending li { color: #a8927a }
ul li.met { color: var(--gold) }
li :global(svg) { flex: none; width: 1.5rem; height: 1.5rem }

b { display: block; color: #f3e6d0; font-weight: 600 }
small { color: #c9b69b }
