.chart {
  grid-area: chart;
  display: flex;
  flex-wrap: wrap;
  justify-content: space-between;
  align-items: baseline;
  gap: 0.3rem 1rem;
  padding: 0.3rem 1rem 0.8rem;
}

p { margin: 0; color: #c3d0d5; }
.mood { margin-inline-end: 0.2rem; color: var(--yellow); }
.mood.calm { color: var(--calm); }
.mood.overloaded, .mood.choked { color: var(--alarm); }
.caption, .top { color: var(--muted-foreground); }

.plot { position: relative; width: 100%; height: clamp(3.5rem, 11vh, 7rem); }
.top { position: absolute; top: 0.1rem; left: 0.4rem; }
svg { display: block; width: 100%; height: 100%; background: var(--panel); border-radius: 0.4rem; }
polygon { fill: var(--coat); }

/* The status keeps its height whatever it says, so that the floor above it doesn't jump. */
@media (max-width: 1400px) {
  p { width: 100%; }
}

@media (max-width: 1090px) {
  p { min-height: 2lh; }
}

@media (max-width: 460px) {
  p { min-height: 3lh; }
}
