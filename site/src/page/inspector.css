.inspector { background: #131c31; }
#card-summary { scroll-margin-block: calc(var(--stuck-bar, 0rem) + 0.8rem) 2px; }
header { display: flex; align-items: center; justify-content: space-between; }
small { color: var(--muted-foreground); font-weight: 400; }

/* These sentences change with the market, and the controls below them shouldn't jump. */
.why { min-height: 3lh; color: #ffd9b0; }
.worth { color: #ffb873; font-weight: 700; }

.earnings p { display: flex; justify-content: space-between; font-variant-numeric: tabular-nums; }
.paying { color: #8ff0b8; font-weight: 700; }
.paying.loss { color: #ff9aa4; }

.slider { display: grid; grid-template-columns: 6rem 1fr 2.4rem; align-items: center; gap: 0.4rem; }
.slider :global(input) { min-width: 0; }
.slider b { text-align: right; }
.lines { display: flex; flex-wrap: wrap; gap: 0.4rem; }
.lines:empty { display: none; }
.buttons { display: flex; align-items: center; gap: 0.4rem; }
.buttons select { flex: 1; min-width: 0; }
