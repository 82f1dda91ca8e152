footer { grid-area: timeline; display: grid; gap: 0.4rem; padding: 0.5rem 1rem; border-top: 1px solid var(--border); font-size: 0.8rem; }
.controls { display: flex; flex-wrap: wrap; align-items: center; gap: 0.4rem 0.6rem; }
.time { min-width: 6.4rem; font-size: 0.9rem; font-variant-numeric: tabular-nums; }
.day { position: relative; }

/* The thumb is a thin line across the chart, at the time of day. */
.cursor::-webkit-slider-thumb { width: 3px; border-radius: 2px; background: white; box-shadow: 0 0 0 1.5px #0b1120; }
.cursor::-moz-range-thumb { width: 3px; border-radius: 2px; background: white; }
.segmented > span { align-self: center; padding: 0 0.5rem; color: var(--muted-foreground); font-style: italic; }
