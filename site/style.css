@import "stet/look";

@palette { color: #fcc718; gray: cool }

:root {
  --font-size: 14px;
  --font-heading: "Iowan Old Style", "Palatino Linotype", Palatino, Georgia, serif;
  --night: #141c21;
  --panel: #1b262c;
  --rule: #2e3e46;
  --yellow: #fcc718;
  --starved: #e08cff;
  --alarm: #ff6b60;
  --calm: #6dffa8;
  background: var(--night);
}

main {
  display: grid;
  grid-template:
    "panel toolbar" auto
    "panel stage" minmax(0, 1fr)
    "panel chart" auto / 21rem minmax(0, 1fr);
  height: 100dvh;
  background: var(--night);
}

/* On a phone the floor comes first, and the page scrolls down to the panel. */
@media (max-width: 860px) {
  main {
    grid-template: "toolbar" auto "stage" 68vw "chart" auto "panel" auto / minmax(0, 1fr);
    height: auto;
  }
}
