.pair { --plot-height: clamp(5.5rem, 19vh, 10rem); display: grid; grid-template-columns: repeat(2, minmax(0, 1fr)); gap: 0.6rem 0.8rem; }
select { width: 100%; min-width: 0; text-overflow: ellipsis; }

/* The two share their rows, so that each part is level with its fellow. */
.pair > .side { grid-row: span 5; grid-template-rows: subgrid; }

@media (max-width: 560px) {
  .pair { --plot-height: 6.5rem; gap: 0.5rem 0.35rem; }
  .pair > .side { padding: 0.5rem; font-size: 0.8rem; }
  .side :global(.word) { display: none; }
  .side :global(:is(.days th, .booths small)) { font-size: 0.7rem; }
}
