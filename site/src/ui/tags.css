/* A tag slides or wraps to stay on the stage. --x and --y are where it hangs from when the whole
   floor is showing. */
.tag {
  --flag: 0.9rem;
  position: absolute;
  display: grid;
  justify-items: center;
  gap: 0;
  width: max-content;
  padding: 0.25rem 0.6rem;
  line-height: 1.25;
  white-space: normal;
  background: rgb(16 23 27 / 0.88);
  border: 1px solid transparent;
  border-radius: 0.45rem;
  cursor: pointer;
  translate:
    clamp(0px - var(--x), var(--across), 100cqw - var(--x) - 100%)
    clamp(var(--flag) - var(--y), var(--down), 100cqh - var(--flag) - var(--y) - 100%);
}

.tag[aria-pressed="true"] { border-color: white; }
.tag.overloaded { border-color: var(--alarm); }
.tag.overloaded .load { color: var(--alarm); font-weight: 700; }
small { color: #b4c3c9; }
.asked { white-space: nowrap; }

.north { --across: -50%; --down: -100%; }
.south { --across: -50%; --down: 0px; }
.east { --across: 0px; --down: -50%; max-width: calc(100cqw - var(--x)); }
.west { --across: -100%; --down: -50%; max-width: var(--x); }

.flag {
  position: absolute;
  bottom: calc(100% - 0.2em);
  padding: 0 0.5em;
  font: 700 0.75rem/1.35 var(--font-sans);
  color: var(--night);
  white-space: nowrap;
  border-radius: 1em;
}

/* Two flags in a row would be wider than their tag, so the second goes on its other edge. */
.south .flag, .flag + .flag { top: calc(100% - 0.2em); bottom: auto; }
.south .flag + .flag { top: auto; bottom: calc(100% - 0.2em); }

.starved { background: var(--starved); }
.being-cleaned { background: var(--suds); }
.too-much { background: var(--alarm); }

/* In a small window a tag is smaller, and leaves out its preference. This has to be the same
   condition as in style.css, so that it covers just the three layouts there. */
@media (max-width: 860px), (max-height: 560px) and (min-aspect-ratio: 5/4) {
  .tag { --flag: 0.7rem; padding: 0.1rem 0.35rem; font-size: 0.7rem; line-height: 1.1; text-align: center; }

  /* That's 15 cells of the floor, and a lesson's booths stand at least 16 apart in a row. */
  .north, .south { max-width: 28cqw; }
  .flag { font-size: 0.6rem; }
  small { display: none; }
}
