.map { grid-area: map; position: relative; overflow: clip; isolation: isolate; background: #12263e; user-select: none; }
canvas { position: absolute; inset: 0; width: 100%; height: 100%; touch-action: none; }
.no-gpu { position: absolute; inset: 0 0 auto; margin: 0; background: #0b1120; font-size: 0.85rem; text-align: center; pointer-events: none; }
canvas.pointing { cursor: pointer; }
.advice { position: absolute; inset: auto 0 0.4rem; width: fit-content; margin: 0 auto; padding: 0.1rem 0.7rem; border-radius: 1rem; color: #ffd9b0; background: #0b1120b0; font-size: 0.85rem; pointer-events: none; }

.sight { position: absolute; inset: 0; z-index: 3; width: 16px; height: 16px; min-height: 0; margin: auto; padding: 0; border: 2px solid white; border-radius: 50%; box-shadow: 0 0 0 2px #0b1120; opacity: 0; pointer-events: none; }
.sight:focus { opacity: 1; }
.keys, .sight:focus ~ .advice { display: none; }
.sight:focus ~ .advice.keys { display: block; }

@media (max-width: 50rem) {
  .advice { font-size: 0.7rem; }
}
