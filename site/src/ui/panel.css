aside {
  grid-area: panel;
  padding: 1rem 1.2rem;
  overflow-y: auto;
  background: var(--panel);
  border-right: 1px solid var(--rule);
}

h1 {
  margin: 0;
  font-size: 1.6rem;
  font-weight: 600;
  color: transparent;
  background: linear-gradient(90deg, #faf2c4, #fdd83a 55%, #f49f00) text;
}

h2 { display: flex; justify-content: space-between; margin: 0; font: 600 1rem var(--font-sans); }
section { --gap: 0.6rem; margin-top: 0.9rem; }
section + section { padding-top: 0.9rem; border-top: 1px solid var(--rule); }

.picker { display: grid; grid-template-columns: 1fr auto; gap: 0.4rem; }
.blurb { margin: 0; color: #c3d0d5; }
.rate { font-weight: 400; font-variant-numeric: tabular-nums; }

.ledger { display: grid; gap: 0.15rem; margin: 0; font-variant-numeric: tabular-nums; }
.ledger div { display: flex; justify-content: space-between; }
.ledger dt { margin: 0; font-weight: 400; color: var(--muted-foreground); }
.ledger dd { margin: 0; }

/* The last line is the sum of the others. */
.ledger div:last-child { margin-top: 0.2rem; padding-top: 0.3rem; border-top: 3px double var(--rule); }
