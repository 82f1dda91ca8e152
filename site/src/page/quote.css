.quote { position: absolute; z-index: 2; box-sizing: border-box; width: max-content; max-width: 100%; padding: 0.15em 0.6em; border-radius: 0.4em; color: #1a1205; background: #ffb873; box-shadow: 0 2px 8px #000a; font-size: 0.85rem; font-weight: 700; }
