.worktop {
  position: relative;
  aspect-ratio: 5 / 3;
  overflow: hidden;
  border-radius: 14px;
  box-shadow: 0 0 0 1px rgb(246 201 76 / 0.2), 0 18px 50px rgb(0 0 0 / 0.45);
  user-select: none;
}

.worktop canvas { position: absolute; inset: 0; width: 100%; height: 100% }

#roll { touch-action: none; cursor: grab }

#roll:focus-visible { border-radius: inherit; outline: 2px solid var(--gold); outline-offset: -2px }

.gaps { position: absolute; inset-inline: 0; margin: 0; padding: 0; list-style: none; pointer-events: none }

.gaps li {
  position: absolute;
  display: flex;
  justify-content: center;
  height: 0.75em;
  margin: 0 1px;
  border: 2px solid #a9dcf0;
  border-top: 0;
  font-size: clamp(0.6rem, 1.6cqw, 0.9rem);
}

.gaps b {
  height: fit-content;
  padding: 0 0.3em;
  border-radius: 1em;
  background: #a9dcf0;
  color: #10222b;
  font-variant-numeric: tabular-nums;
  line-height: 1.35;
  white-space: nowrap;
}

.marker {
  position: absolute;
  inset-block: 31% 28%;
  border-left: 2px dashed rgb(255 255 255 / 0.75);
  margin-left: -1px;
  opacity: 0;
  pointer-events: none;
}

#roll:focus-visible ~ .marker { opacity: 1 }

.marker span {
  position: absolute;
  bottom: 100%;
  padding: 0 0.5em;
  border-radius: 1em;
  background: rgb(24 10 4 / 0.72);
  white-space: nowrap;
  translate: -50%;
}

.hint {
  position: absolute;
  top: 76%;
  left: 50%;
  margin: 0;
  padding: 0.35em 0.9em;
  border-radius: 2em;
  background: rgb(24 10 4 / 0.72);
  color: #fff3d6;
  font-size: clamp(0.75rem, 1.9cqw, 1.1rem);
  white-space: nowrap;
  translate: -50% 6cqw;
  pointer-events: none;
}

.fingertip {
  position: absolute;
  bottom: 100%;
  left: calc(50% - 2cqw);
  width: 4cqw;
  height: 4cqw;
  border: 2px solid #fff;
  border-radius: 50%;
  background: rgb(255 255 255 / 0.4);
  translate: 0 -18.5cqw;
  animation: pull 2.2s ease-in-out infinite;
}

@keyframes pull {
  0% { scale: 1.5 }
  20% { scale: 1; translate: 0 -18.5cqw }
  75% { opacity: 1; translate: 0 -2cqw }
  100% { opacity: 0; translate: 0 -2cqw }
}

@media (prefers-reduced-motion: reduce) {
  .fingertip { animation: none }
}
