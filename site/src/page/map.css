.map { grid-area: map; display: grid; grid-template-rows: minmax(0, 1fr) auto; container-type: inline-size; user-select: none; }
.picture { position: relative; overflow: clip; isolation: isolate; background: #12263e; }
canvas { position: absolute; inset: 0; width: 100%; height: 100%; touch-action: none; }
.no-gpu { position: absolute; inset: 0 0 auto; margin: 0; background: #0b1120; font-size: 0.85rem; text-align: center; pointer-events: none; }
.picture:has(:global(.strip)) .no-gpu { inset: auto 0 0; }
canvas.pointing { cursor: pointer; }

/* It has a strip of its own, with room for the longest advice so that the picture doesn't jump. */
.advice { display: grid; place-items: center; box-sizing: content-box; min-height: 1lh; margin: 0; padding: 0.1rem 0.4rem; color: #ffd9b0; font-size: 0.85rem; line-height: 1rem; text-align: center; }

.sight { position: absolute; inset: 0; z-index: 3; width: 16px; height: 16px; min-height: 0; margin: auto; padding: 0; border: 2px solid white; border-radius: 50%; box-shadow: 0 0 0 2px #0b1120; opacity: 0; pointer-events: none; }
.sight:focus { opacity: 1; }
.keys, .map:has(.sight:focus) .advice { display: none; }
.map:has(.sight:focus) .advice.keys { display: grid; }

@container (max-width: 36rem) {
  .advice { font-size: 0.7rem; line-height: 0.875rem; }
}

@container (max-width: 30rem) {
  .advice { min-height: 2lh; padding-block: 0; }
}
