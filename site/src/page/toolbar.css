.tools { --columns: 1; grid-area: tools; padding: 0.4rem 0.4rem 0; overflow: auto; scroll-padding-bottom: 3.5rem; border-right: 1px solid var(--border); }
.tools, .history { display: grid; grid-template-columns: repeat(var(--columns), auto); grid-auto-rows: max-content; gap: 0.1rem; }
button[aria-pressed="true"] { color: #1a1205; background: #ffb873; }
hr { grid-column: 1 / -1; margin: 0.25rem 0; }

/* If the tools still have to scroll, Undo and Redo stay where they can be seen. */
.history { grid-column: 1 / -1; position: sticky; bottom: 0; margin-top: 0.25rem; padding: 0.25rem 0; border-top: 1px solid var(--border); background: var(--background); }

@media (max-height: 45rem) {
  .tools { --columns: 2; }
}

@media (max-width: 50rem) {
  .tools { display: flex; flex-wrap: wrap; justify-content: center; padding: 0.4rem; border-right: none; }
  .history { display: contents; }
  hr { display: none; }
}
