.tag {
  position: absolute;
  display: grid;
  justify-items: center;
  gap: 0;
  width: max-content;
  padding: 0.25rem 0.6rem;
  line-height: 1.25;
  background: rgb(16 23 27 / 0.88);
  border: 1px solid transparent;
  border-radius: 0.45rem;
  cursor: pointer;
}

.tag[aria-pressed="true"] { border-color: white; }
.tag.overloaded { border-color: var(--alarm); }
.tag.overloaded .load { color: var(--alarm); font-weight: 700; }
small { color: #b4c3c9; }

/* A tag hangs from the side of its booth that has no belts. */
.north { translate: -50% -100%; }
.south { translate: -50% 0; }
.east { translate: 0 -50%; }
.west { translate: -100% -50%; }

.flag {
  position: absolute;
  bottom: calc(100% - 0.2em);
  padding: 0 0.5em;
  font: 700 0.75rem/1.35 var(--font-sans);
  color: var(--night);
  white-space: nowrap;
  border-radius: 1em;
}

.south .flag { top: calc(100% - 0.2em); bottom: auto; }
.starved { background: var(--starved); }
.too-much { background: var(--alarm); }

@media (max-width: 860px) {
  .tag { padding: 0.1rem 0.35rem; font-size: 0.7rem; }
  .flag { font-size: 0.6rem; }
  small { display: none; }
}
