.tools { grid-area: tools; display: flex; flex-direction: column; gap: 0.1rem; padding: 0.4rem; overflow: auto; border-right: 1px solid var(--border); }
button { flex: none; }
button[aria-pressed="true"] { color: #1a1205; background: #ffb873; }
hr { margin: 0.25rem 0; }

@media (max-width: 50rem) {
  .tools { flex-flow: row wrap; justify-content: center; border-right: none; }
  hr { display: none; }
}
