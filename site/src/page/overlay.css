.labels { position: absolute; inset: 0; pointer-events: none; font-size: 0.72rem; line-height: 1.35; }

.crowded { font-size: 0.6rem; }
.crowded :global(.name:not(.suggested)), .tiny :global(.full) { display: none; }
