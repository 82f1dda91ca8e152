.site { display: flex; gap: 0; width: auto; min-height: 0; padding: 0; font: inherit; border-radius: 0.3em; color: #eef3fb; background: #0b1120d9; }
.name { padding: 0 0.4em; }
