.empty-note, .against, small { color: var(--muted-foreground); }
dl { display: block; margin: 0; }
dl > div { display: flex; justify-content: space-between; }
dt, dd { margin: 0; color: inherit; font: inherit; font-variant-numeric: tabular-nums; }
.net { margin-top: 0.2rem; font-size: 1rem; font-weight: 700; }
.net dd, .gain { color: #8ff0b8; }
.net dd.loss, .gain.loss { color: #ff9aa4; }

.parties :global(:is(div, table, tr, td, th)) { background: var(--background); }
.parties :global(:is(td, th)) { height: auto; padding: 0.12rem 0.3rem; font-size: 0.8rem; }
.parties :global(td) { white-space: normal; }

/* The background is a bar, whose length is the size of the gain. */
.gain { display: block; padding: 0 0.25rem; background: linear-gradient(#17603f, #17603f) right no-repeat; }
.gain.loss { background-image: linear-gradient(#6e1f2c, #6e1f2c); }
