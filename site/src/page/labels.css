.labels { position: absolute; inset: 0; pointer-events: none; font-size: 0.72rem; line-height: 1.35; }
.pin { position: absolute; display: flex; justify-content: center; width: 0; white-space: nowrap; }
.pin > * { flex: none; }

.site { display: flex; gap: 0; width: auto; min-height: 0; padding: 0; font: inherit; border-radius: 0.3em; color: #eef3fb; background: #0b1120d9; }
.name { padding: 0 0.4em; }

.full, .short { border-radius: 1em; font-weight: 700; }
.full { padding: 0 0.45em; translate: 0 -50%; color: #1a1205; background: #fff3d6; box-shadow: 0 0 0 1.5px #0b1120; }
.short { position: absolute; z-index: 1; color: white; background: #d60f2b; box-shadow: 0 0 0 1.5px white; font-size: 11px; text-align: center; white-space: nowrap; }

.quote { position: absolute; z-index: 2; box-sizing: border-box; width: max-content; max-width: 100%; padding: 0.15em 0.6em; border-radius: 0.4em; color: #1a1205; background: #ffb873; box-shadow: 0 2px 8px #000a; font-size: 0.85rem; font-weight: 700; }
.outcome { width: 1.3em; translate: 0 -50%; border-radius: 50%; color: #06210f; background: #6ff0a5; box-shadow: 0 0 0 1.5px #0b1120; font-weight: 700; line-height: 1.3; text-align: center; }
.outcome.loss { color: #2b050b; background: #ff9aa4; }

.crowded { font-size: 0.6rem; }
.crowded .name:not(.suggested), .tiny .full { display: none; }
