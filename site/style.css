@import "stet/look";

@palette { color: #fcc718; gray: cool }

:root {
  --font-size: 14px;
  --font-heading: "Iowan Old Style", "Palatino Linotype", Palatino, Georgia, serif;
  --night: #141c21;
  --panel: #1b262c;
  --rule: #2e3e46;
  --yellow: #fcc718;
  --starved: #e08cff;
  --suds: #c9f1ff;
  --alarm: #ff6b60;
  --calm: #6dffa8;
  background: var(--night);
}

/* A pencil's color after each coat, as in draw/ink.stet. */
.coat-0 { --coat: #d39a70; }
.coat-1 { --coat: #faf2c4; }
.coat-2 { --coat: #fbec98; }
.coat-3 { --coat: #fce468; }
.coat-4 { --coat: #fdd83a; }
.coat-5 { --coat: #fcc718; }
.coat-6 { --coat: #f9b406; }
.coat-7 { --coat: #f49f00; }

main {
  display: grid;
  grid-template:
    "panel toolbar" auto
    "panel stage" minmax(0, 1fr)
    "panel chart" auto / 21rem minmax(0, 1fr);
  height: 100dvh;
  background: var(--night);
}

/* On a phone the floor comes first, and the page scrolls down to the panel. */
@media (max-width: 860px) {
  main {
    grid-template: "toolbar" auto "stage" 68vw "chart" auto "panel" auto / minmax(0, 1fr);
    height: auto;
  }
}
