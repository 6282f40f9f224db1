/* With `hidden`, the browser would scroll the canvas away to show a tag that has the focus. */
.stage { grid-area: stage; position: relative; overflow: clip; container-type: size; }
canvas { position: absolute; inset: 0; width: 100%; height: 100%; touch-action: none; }
.no-gpu { position: absolute; inset: 0; display: grid; place-content: center; padding: 2rem; }

canvas:focus-visible { outline-offset: -2px; }
.drawing { cursor: crosshair; }
.reaching { cursor: grab; }
.holding { cursor: grabbing; }
