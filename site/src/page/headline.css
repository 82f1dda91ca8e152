header { grid-area: headline; display: flex; align-items: center; gap: 0.75rem; height: 3rem; padding: 0 1rem; border-bottom: 1px solid var(--border); }
p { margin: 0; }
.headline { flex: 1; font-weight: 600; line-height: 1.2; }
.supply { padding: 0.15rem 0.7rem; border-radius: 1rem; color: #9fe6c0; background: #12352a; font-size: 0.85rem; font-variant-numeric: tabular-nums; white-space: nowrap; }
.supply.short { color: white; background: #d60f2b; font-weight: 700; }

@media (max-width: 58rem) {
  header { gap: 0.5rem; padding: 0 0.5rem; }
  .headline, .supply { font-size: 0.8rem; }
}

@media (max-width: 50rem) {
  header { position: sticky; top: 0; z-index: 1; display: grid; grid-template: auto auto / minmax(0, 1fr) auto; grid-auto-flow: column; place-content: center; justify-items: start; gap: 0.25rem 0.5rem; height: var(--stuck-bar); background: var(--background); font-size: 0.85rem; }
  header > :global(button) { grid-row: span 2; }
}
