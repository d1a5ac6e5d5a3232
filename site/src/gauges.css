.gauges {
  position: absolute;
  z-index: 1;
  inset: 2.2cqw 0 auto;
  height: 11.5cqw;
  font-size: clamp(0.6rem, 1.45cqw, 0.9rem);
  pointer-events: none;
}

.bands { height: 100% }

.bands div {
  display: flex;
  align-items: center;
  padding-left: 1.2cqw;
  background: rgb(20 8 3 / 0.38);
  color: #e9d8bd;
}

.bands .tight { border-top: 1px dashed rgb(255 128 96 / 0.7); color: #ffb09a }
.bands .snug { background: rgb(34 66 20 / 0.6); color: #c8f0a0 }

.limit { position: absolute; top: 0.2em; right: 1.2cqw; margin: 0; color: #ffb09a; font-size: 0.9em }

ol { position: absolute; inset: 0; margin: 0; padding: 0; list-style: none }

li { --tone: #e9d8bd; position: absolute; bottom: 0; width: 2px; margin: 0 -1px; background: var(--tone) }
li[data-fit=snug] { --tone: #b5ea7c }
li[data-fit=tight] { --tone: #ff9373 }

b {
  position: absolute;
  left: 50%;
  min-width: 2.1em;
  border-radius: 1em;
  background: var(--tone);
  box-shadow: 0 1px 4px rgb(0 0 0 / 0.6);
  color: #21130a;
  font-variant-numeric: tabular-nums;
  line-height: 1.55;
  text-align: center;
  translate: -50% -50%;
}

.held { z-index: 1 }
.held b { outline: 2px solid #fff; scale: 1.2 }

/* A small table has no room for the pins, so they go above it. */
@container (max-width: 33rem) {
  .gauges { position: relative; inset: 0; height: 5rem; margin-block: 0.5rem }
}
