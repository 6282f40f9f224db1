/* A narrow page is one column. A wide one has the chart and its times, the days, and the booths. */
.trial {
  display: grid;
  grid-template-columns: minmax(0, 1fr);
  gap: 0.7rem 1.6rem;
  padding: 0.8rem 1rem 1rem;
  font-variant-numeric: tabular-nums;
  background: var(--panel);
  border: 1px solid var(--rule);
  border-radius: 0.6rem;
}

.trial[aria-current="true"] { border-color: var(--yellow); }
small, dt { color: #a9b9c0; }

header { display: flex; flex-wrap: wrap; align-content: start; align-items: center; gap: 0.3rem 0.7rem; }
h3 { margin: 0; font: 600 1.25rem var(--font-heading); color: #faf2c4; }
.setting { display: flex; flex-wrap: wrap; gap: 0 0.9rem; margin: 0 auto 0 0; color: #c3d0d5; }

.verdict, .flag { padding: 0 0.6em; color: var(--night); white-space: nowrap; border-radius: 1em; }
.verdict { background: var(--yellow); }
.verdict.calm { background: var(--calm); }
.verdict.overloaded, .verdict.choked { background: var(--alarm); }
.flag { font: 700 0.7rem/1.4 var(--font-sans); background: var(--alarm); }

/* Every chart has the same height, so that they can be compared by eye. */
.waves { margin: 0; }
figcaption { margin: 0.2rem 0; font-size: 0.8rem; color: #a9b9c0; text-align: start; }
.plot { position: relative; height: var(--plot-height, 5.5rem); }
.scale { position: absolute; top: 0.15rem; left: 0.4rem; padding: 0 0.2rem; background: #141c21cc; border-radius: 0.2rem; }
.axis { display: grid; grid-template-columns: repeat(5, 1fr); text-align: center; }

/* Its background has a line at each midnight. */
svg {
  position: absolute;
  width: 100%;
  height: 100%;
  background: linear-gradient(90deg, var(--rule) 1px, transparent 0) -1px 0 / 20% 100%, var(--night);
  border-radius: 0.4rem 0.4rem 0 0;
}

polygon { fill: var(--yellow); fill-opacity: 0.9; }
polyline { fill: none; stroke: #faf2c4; stroke-width: 1.5; vector-effect: non-scaling-stroke; }

.days { --row-background: transparent; align-self: start; margin: 0; padding: 0; background: none; border: none; }
.days :global(:is(th, td)) { height: auto; padding: 0.2rem; background: none; white-space: normal; }
.days :global(:is(th, td):first-child) { padding-inline-start: 0; text-align: start; }
.days :global(:is(th, td):last-child) { padding-inline-end: 0; }

.journey { display: flex; flex-wrap: wrap; align-content: start; gap: 0.2rem 1.6rem; margin: 0; }
.journey dt { margin: 0; font-size: 0.8rem; font-weight: 400; }
.journey dd { margin: 0; font-size: 1.05rem; font-weight: 600; }

.booths { display: grid; align-content: start; gap: 0.6rem; margin: 0; padding: 0; list-style: none; }
.booths li { display: flex; flex-wrap: wrap; align-content: start; align-items: center; justify-content: space-between; gap: 0.1rem 0.6rem; margin: 0; }
.shares { display: flex; flex-wrap: wrap; justify-content: space-between; column-gap: 0.6rem; width: 100%; }
.cleaned { width: 100%; color: var(--suds); }
.overloaded .load { font-weight: 700; color: var(--alarm); }

/* The bar is the time that it worked, and the pale end is its cleaning. The notch is its load, which
   is a share of the rest. */
.gauge {
  --left: calc(1 - var(--cleaning) / 60);
  position: relative;
  width: 100%;
  height: 0.35rem;
  background: linear-gradient(90deg, var(--yellow) var(--worked), var(--rule) 0);
  border-radius: 0.2rem;
}

.gauge::before { content: ""; position: absolute; inset: 0 0 0 calc(100% * var(--left)); background: var(--suds); border-radius: inherit; }
.gauge::after { content: ""; position: absolute; inset: -0.15rem auto -0.15rem calc(var(--load) * var(--left) - 1px); width: 2px; background: white; }
.overloaded .gauge { background: repeating-linear-gradient(-45deg, var(--alarm) 0 4px, var(--night) 0 7px) 0 / var(--worked) no-repeat, var(--rule); }

@container (min-width: 34rem) {
  .trial { grid-template: "head head" "waves days" "journey days" 1fr "booths booths" / minmax(0, 1fr) 14rem; }
  header { grid-area: head; }
  .waves { grid-area: waves; }
  .days { grid-area: days; }
  .journey { grid-area: journey; }
  .booths { grid-area: booths; grid-template-columns: repeat(auto-fill, minmax(15rem, 1fr)); column-gap: 1.6rem; }
}

@container (min-width: 54rem) {
  .trial { grid-template: "head head head" "waves days booths" "journey days booths" 1fr / minmax(0, 1fr) 14rem 17rem; }
}
