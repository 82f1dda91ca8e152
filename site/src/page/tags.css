.full, .short { border-radius: 1em; font-weight: 700; }
.full { padding: 0 0.45em; translate: 0 -50%; color: #1a1205; background: #fff3d6; box-shadow: 0 0 0 1.5px #0b1120; }
.short { position: absolute; z-index: 1; color: white; background: #d60f2b; box-shadow: 0 0 0 1.5px white; font-size: 11px; text-align: center; white-space: nowrap; }

.outcome { width: 1.3em; translate: 0 -50%; border-radius: 50%; color: #06210f; background: #6ff0a5; box-shadow: 0 0 0 1.5px #0b1120; font-weight: 700; line-height: 1.3; text-align: center; }
.outcome.loss { color: #2b050b; background: #ff9aa4; }
