p { color: var(--muted-foreground); }
.scale { display: flex; justify-content: space-between; }
