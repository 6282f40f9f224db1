.stage { grid-area: stage; position: relative; overflow: hidden; }
canvas { position: absolute; inset: 0; width: 100%; height: 100%; touch-action: none; }
.no-gpu { position: absolute; inset: 0; display: grid; place-content: center; padding: 2rem; }
