/* With `hidden`, the browser would scroll the canvas away to show a tag that has the focus. */
.stage { grid-area: stage; position: relative; overflow: clip; container-type: size; }
canvas { position: absolute; inset: 0; width: 100%; height: 100%; touch-action: none; }
.no-gpu { position: absolute; inset: 0; display: grid; place-content: center; padding: 2rem; }

canvas:focus-visible { outline-offset: -2px; }
.drawing { cursor: crosshair; }
.reaching { cursor: grab; }
.holding { cursor: grabbing; }

.hint {
  position: absolute;
  inset: 0.2rem 0 auto;
  z-index: 1;
  width: fit-content;
  margin: 0 auto;
  padding: 0.2rem 0.8rem;
  color: var(--night);
  background: #faf2c4;
  border-radius: 1rem;
  pointer-events: none;
}
