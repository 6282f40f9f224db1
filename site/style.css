@import "stet/look";

@palette { color: #fcc718; gray: cool }

:root {
  --font-size: 14px;
  --font-heading: "Iowan Old Style", "Palatino Linotype", Palatino, Georgia, serif;
  --night: #141c21;
  --panel: #1b262c;
  --rule: #2e3e46;
  --yellow: #fcc718;
  --starved: #e08cff;
  --suds: #c9f1ff;
  --alarm: #ff6b60;
  --calm: #6dffa8;
  background: var(--night);
}

/* A pencil's color after each coat, as in draw/ink.stet. */
.coat-0 { --coat: #d39a70; }
.coat-1 { --coat: #faf2c4; }
.coat-2 { --coat: #fbec98; }
.coat-3 { --coat: #fce468; }
.coat-4 { --coat: #fdd83a; }
.coat-5 { --coat: #fcc718; }
.coat-6 { --coat: #f9b406; }
.coat-7 { --coat: #f49f00; }

/* In a large window, the panel is beside the floor and the page doesn't scroll. */
main {
  display: grid;
  grid-template:
    "panel toolbar" auto
    "panel stage" minmax(0, 1fr)
    "panel chart" auto / 21rem minmax(0, 1fr);
  height: 100dvh;
  background: var(--night);
}

/* A small window is one that's narrow, or short and wide. The floor comes first, and the page
   scrolls down to the panel. It has the last of these three layouts that fits.

   ui/chart.css and ui/tags.css repeat this condition, which has to stay the same in all three
   files. ui/layout.tests checks that it does. */
@media (max-width: 860px), (max-height: 560px) and (min-aspect-ratio: 5/4) {
  /* 1. Upright: the floor is as wide as the window. */
  main {
    grid-template: "toolbar" auto "stage" 68vw "chart" auto "panel" auto / minmax(0, 1fr);
    height: auto;
  }

  /* 2. Sideways: the floor fits under two rows of tools. A swipe on it doesn't scroll, so there's
     room beside it for one that does. */
  @media (min-aspect-ratio: 5/4) {
    main {
      /* With its margin, the floor is 54 cells by 34 (floor/camera.stet). So 256 pixels leave it
         240 from wall to wall. Its width is 1.59 times its height, and 1.7 is that with about two
         cells to spare at each side. */
      --stage-height: max(100dvh - 7rem, 256px);
      --stage-width: calc(var(--stage-height) * 1.7);
      grid-template:
        "toolbar toolbar toolbar" auto
        ". stage ." var(--stage-height)
        "chart chart chart" auto
        "panel panel panel" auto / minmax(0, 1fr) min(var(--stage-width), 100% - 6rem) minmax(0, 1fr);
    }
  }

  /* 3. Sideways and long: the floor is as in 2, and the strip has the room beside it. */
  @media (min-width: 800px) and (max-height: 560px) and (min-aspect-ratio: 2/1) {
    main {
      grid-template:
        "toolbar toolbar" auto
        "stage chart" var(--stage-height)
        ". chart" auto
        "panel panel" auto / var(--stage-width) minmax(0, 1fr);
    }
  }
}
