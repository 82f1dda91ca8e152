.prices { display: grid; grid-template-columns: 1.9rem minmax(0, 1fr); margin: 0; font-variant-numeric: tabular-nums; }
figcaption { grid-column: 1 / -1; display: flex; gap: 0.7rem; margin: 0 0 0.2rem; color: inherit; font: inherit; }
figcaption > :first-child { margin-right: auto; }
small { color: var(--muted-foreground); font-size: 0.65rem; line-height: 0.8rem; }
.scale { display: flex; flex-direction: column; justify-content: space-between; }
.hours { grid-column: 2; display: grid; grid-template-columns: repeat(4, 1fr); }

/* The baseline's line is broad and lies under today's, so both show where they agree. */
.was { --width: 5px; --line: #5c749e; color: #b4c6e6; }
.now { --width: 2px; --line: #ffb873; color: #ffb873; font-weight: 700; }
figcaption :is(.was, .now)::before { content: ""; display: inline-block; width: 0.8rem; height: var(--width); margin-right: 0.3rem; background: var(--line); vertical-align: middle; }
polyline { fill: none; stroke: var(--line); stroke-width: var(--width); stroke-linejoin: round; vector-effect: non-scaling-stroke; }
rect { fill: #ffffff30; }

.plot { position: relative; height: 3rem; container-type: inline-size; background: var(--background); }
svg { position: absolute; top: calc(100% / 12); width: 100%; height: calc(100% * 10 / 12); overflow: visible; }

/* The thumb is one hour wide, so a touch picks the hour that's under it. The drawing marks that. */
.cursor { min-height: 0; border-radius: 0; }
.cursor::-webkit-slider-thumb { width: calc(100cqw / 24); opacity: 0; }
.cursor::-moz-range-thumb { width: calc(100cqw / 24); opacity: 0; }
.cursor:focus-visible { outline: 2px solid white; }
