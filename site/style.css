html, body, main, .stage { margin: 0; height: 100%; overflow: hidden; }
canvas { width: 100%; height: 100%; touch-action: none; }
