.toolbar { position: relative; display: flex; flex-wrap: wrap; gap: 0.5rem; align-items: center; margin-top: 0.75rem }

.segmented { margin-right: auto; background: rgb(0 0 0 / 0.35) }
.segmented button { min-height: 2.4rem; padding-inline: 0.9rem; color: #f3e6d0 }
.segmented button[aria-pressed=true] { background: #f3e6d0; color: #2a140a }

.advice { min-height: 1.5em; margin: 0.5rem 0 0; color: #d9c6aa }

/* This keeps the buttons on one row under the smaller table of a laptop's window. */
@container (max-width: 47rem) {
  .toolbar { column-gap: 0 }
  .toolbar button { padding-inline: 0.5rem }
}

@container (max-width: 33rem) {
  .segmented { width: 100% }
  .toolbar button { flex: 1; padding-inline: 0.35rem }
}
