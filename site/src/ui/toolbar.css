.toolbar {
  grid-area: toolbar;
  display: flex;
  flex-wrap: wrap;
  align-items: center;
  gap: 0.4rem;
  padding: 0.5rem 1rem 0.4rem;
}

.pace { display: flex; align-items: center; gap: 0.8rem; margin-inline-start: auto; }
.clock { color: var(--muted-foreground); font-variant-numeric: tabular-nums; white-space: nowrap; }

@media (max-width: 560px) {
  .clock { display: none; }
}
