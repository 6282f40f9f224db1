@import "stet/look";

@palette { color: #fcc718; gray: cool }

:root {
  --font-size: 14px;
  --font-heading: "Iowan Old Style", "Palatino Linotype", Palatino, Georgia, serif;
  --night: #141c21;
  --panel: #1b262c;
  --rule: #2e3e46;
  --yellow: #fcc718;
  --starved: #e08cff;
  --suds: #c9f1ff;
  --alarm: #ff6b60;
  --calm: #6dffa8;
  background: var(--night);
}

/* A pencil's color after each coat, as in draw/ink.stet. */
.coat-0 { --coat: #d39a70; }
.coat-1 { --coat: #faf2c4; }
.coat-2 { --coat: #fbec98; }
.coat-3 { --coat: #fce468; }
.coat-4 { --coat: #fdd83a; }
.coat-5 { --coat: #fcc718; }
.coat-6 { --coat: #f9b406; }
.coat-7 { --coat: #f49f00; }

main {
  display: grid;
  grid-template:
    "panel toolbar" auto
    "panel stage" minmax(0, 1fr)
    "panel chart" auto / 21rem minmax(0, 1fr);
  height: 100dvh;
  background: var(--night);
}

/* On a phone the floor comes first, and the page scrolls down to the panel. */
@media (max-width: 860px) {
  main {
    grid-template: "toolbar" auto "stage" 68vw "chart" auto "panel" auto / minmax(0, 1fr);
    height: auto;
  }
}

/* Sideways, the floor fits under two rows of tools, though it's never under 240 pixels from wall to
   wall. A swipe on it doesn't scroll, so there's room beside it for one that does. tags.css and
   chart.css go by the same sizes. */
@media (max-width: 860px) and (min-aspect-ratio: 5/4), (max-height: 560px) and (min-aspect-ratio: 5/4) {
  main {
    --stage-height: max(100dvh - 7rem, 256px);
    --stage-width: calc(var(--stage-height) * 1.7);
    grid-template:
      "toolbar toolbar toolbar" auto
      ". stage ." var(--stage-height)
      "chart chart chart" auto
      "panel panel panel" auto / minmax(0, 1fr) min(var(--stage-width), 100% - 6rem) minmax(0, 1fr);
    height: auto;
  }
}

/* Where that room is wide enough, the strip has it. */
@media (min-width: 800px) and (max-height: 560px) and (min-aspect-ratio: 2/1) {
  main {
    grid-template:
      "toolbar toolbar" auto
      "stage chart" var(--stage-height)
      ". chart" auto
      "panel panel" auto / var(--stage-width) minmax(0, 1fr);
  }
}
