p, h2 { margin: 0; }
h2 { margin-inline-end: auto; font: 600 1.1rem var(--font-sans); }

.settings { display: grid; gap: 0.45rem; }
.title { display: flex; align-items: center; }
.demand { margin-top: -0.5rem; }

.visits { gap: 0; }
.visits :global(li) { min-height: 0; gap: 0.1rem; padding: 0; background: none; border: none; }

.visit {
  display: grid;
  flex: 1;
  grid-template-columns: 6.6em 2.9em minmax(0, 1fr) 2.2em auto;
  align-items: center;
  gap: 0.35rem;
  font-size: 0.8125rem;
  font-variant-numeric: tabular-nums;
  white-space: nowrap;
}

.lead { display: flex; align-items: center; justify-content: space-between; gap: 0; height: 1.6rem; }
.lead :global(svg) { width: 1em; color: var(--muted-foreground); }
.visit input { width: 100%; height: 1.6rem; min-height: 0; }
.waiting { color: var(--night); background: var(--coat); border-radius: 1em; text-align: center; }
.seconds { text-align: end; }
.drop { padding: 0.2rem; color: var(--muted-foreground); }

.cleaning { display: grid; grid-template-columns: 1fr auto; align-items: center; font-variant-numeric: tabular-nums; }
.cleaning label { margin: 0; font-weight: 400; }
.cleaning input { grid-column: span 2; width: 100%; }
