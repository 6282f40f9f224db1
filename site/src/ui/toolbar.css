.toolbar {
  grid-area: toolbar;
  display: flex;
  flex-wrap: wrap;
  align-items: center;
  gap: 0.4rem;
  padding: 0.5rem 1rem 0.4rem;
}

.pace { display: flex; align-items: center; gap: 0.8rem; margin-inline-start: auto; }
.clock { color: var(--muted-foreground); font-variant-numeric: tabular-nums; white-space: nowrap; }

/* On a phone the clock has a fixed width, so that the floor doesn't jump as the days gain digits. */
@media (max-width: 560px) {
  .toolbar { gap: 0.4rem 0.2rem; padding-inline: 0.5rem; }
  .pace { gap: 0.4rem; }
  .clock { width: 5.3rem; font-size: 0.75rem; text-align: end; }
}
