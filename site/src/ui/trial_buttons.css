.buttons { display: grid; grid-template: "try open" / minmax(0, 1fr) auto; gap: 0.4rem; }
.open { grid-area: open; }
.try, progress { grid-area: try; }
.try { color: var(--yellow); border-color: color-mix(in srgb, var(--yellow) 55%, transparent); }
.try[aria-disabled="true"] { opacity: 1; font-variant-numeric: tabular-nums; cursor: progress; }

/* It lies along the button's foot, so that nothing in the panel moves when a trial starts or ends. */
progress { z-index: 1; align-self: end; width: calc(100% - 0.8rem); height: 0.2rem; margin: 0 auto 0.15rem; }
