.chart {
  grid-area: chart;
  display: flex;
  flex-wrap: wrap;
  justify-content: space-between;
  align-items: baseline;
  gap: 0.3rem 1rem;
  padding: 0.3rem 1rem 0.3rem;
}

/* The status keeps its height whatever it says, so that the floor above it doesn't jump. */
p { width: 100%; margin: 0; color: #c3d0d5; }

@media (max-width: 1090px) {
  p { min-height: 2lh; }
}

@media (max-width: 460px) {
  p { min-height: 3lh; }
}

.verdict { margin-inline-end: 0.2rem; color: var(--yellow); }
.verdict.calm { color: var(--calm); }
.verdict.overloaded, .verdict.choked { color: var(--alarm); }
small { color: var(--muted-foreground); }

/* The hint is off the floor, where it can't cover a tag. It takes its room from the plot, so that
   the floor keeps its size. */
.figure { display: flex; flex-direction: column; width: 100%; height: calc(clamp(4.5rem, 11vh, 7rem) + 1.96rem); }

.hint {
  align-self: center;
  width: fit-content;
  flex: none;
  min-height: 0;
  margin-bottom: 0.2rem;
  padding: 0.1rem 0.8rem;
  color: var(--night);
  background: #faf2c4;
  border-radius: 1rem;
}

.caption { display: flex; flex-wrap: wrap; justify-content: space-between; gap: 0.1rem 1rem; width: 100%; }
.key { display: flex; align-items: center; gap: 1px; }
.key b { min-width: 1.5em; padding: 0 0.4em; font-size: 0.75rem; line-height: 1.3; color: var(--night); text-align: center; background: var(--coat); }
.key b:first-of-type { margin-inline-start: 0.4rem; border-radius: 1em 0 0 1em; }
.key b:last-of-type { border-radius: 0 1em 1em 0; }

.plot { position: relative; flex: 1; min-height: 0; margin-top: 0.3rem; overflow: hidden; }
.top { position: absolute; top: 0.1rem; left: 0.4rem; }
svg { position: absolute; width: 100%; height: 100%; background: var(--panel); border-radius: 0.4rem 0.4rem 0 0; }
polygon { fill: var(--coat); }

/* There's a tick for each hour, and a longer one over each label. */
.hours {
  display: flex;
  justify-content: space-between;
  width: 100%;
  padding-top: 0.3rem;
  background:
    linear-gradient(90deg, #93a4ab 1px, transparent 0) 0 0 / calc((100% - 1px) / 4) 0.35rem repeat-x,
    linear-gradient(90deg, #54666e 1px, transparent 0) 0 0 / calc((100% - 1px) / 24) 0.2rem repeat-x;
}

.hours small { display: flex; justify-content: center; width: 0; font-size: 0.7rem; line-height: 1.3; white-space: nowrap; }
.hours small:first-child { justify-content: start; }
.hours small:last-child { justify-content: end; }

/* In a small window the page scrolls, so the strip can grow. This has to be the same condition as
   in style.css, so that it covers just the three layouts there. */
@media (max-width: 860px), (max-height: 560px) and (min-aspect-ratio: 5/4) {
  .chart { align-content: start; }
  .figure { height: auto; }
  .plot { flex: none; height: clamp(3.5rem, 11vh, 7rem); }
}
