.overview { display: grid; gap: 0.9rem; align-content: start; }
.overview > * { width: min(100%, 26rem); margin-inline: auto; }
.figures { display: grid; grid-auto-columns: 1fr; grid-auto-flow: column; text-align: center; }
dt { color: var(--muted-foreground); font-size: 0.8rem; }
dd { margin: 0; font: 800 1.6rem var(--font-heading); }
.legend { min-height: 3.6em; color: var(--muted-foreground); font-size: 0.85rem; text-align: center; overflow-wrap: anywhere; }
.legend b { color: var(--foreground); }
