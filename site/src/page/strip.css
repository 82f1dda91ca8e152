/* It lies over the open sea, and under any quote or "unmet" tag. A blackout's count goes to the left
   of the controls or below them, so that they stay put. */
.strip, .controls { display: flex; flex-wrap: wrap; align-items: center; gap: 0.3rem 0.5rem; }
.strip { position: absolute; top: 0; right: 0; margin: 0.4rem; z-index: 1; flex-direction: row-reverse; pointer-events: none; }
.controls { justify-content: end; padding: 0.3rem 0.3rem 0.3rem 0.6rem; border-radius: 0.6rem; background: #0b1120e6; pointer-events: auto; }
