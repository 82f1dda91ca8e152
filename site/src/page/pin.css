.pin { position: absolute; display: flex; justify-content: center; width: 0; white-space: nowrap; }
.pin > :global(*) { flex: none; }
