.dial { position: relative; container-type: inline-size; aspect-ratio: 1; }
svg { display: block; width: 100%; }
.face { fill: none; stroke: color-mix(in oklab, var(--foreground) 5%, transparent); }
path { fill: var(--tint); transition: opacity 0.15s; }
path.set { fill: color-mix(in oklab, var(--tint) 62%, var(--card)); }
path.faded { opacity: 0.22; }
.pickable path:hover { fill: var(--tint); opacity: 1; cursor: pointer; }
.hand { stroke: var(--foreground); stroke-width: 1; stroke-linecap: round; }

.hub {
  position: absolute;
  inset: 30%;
  display: grid;
  place-content: center;
  text-align: center;
  line-height: 1.15;
  pointer-events: none;
}

.hub :global(strong) { font: 800 11cqw/1 var(--font-heading); font-variant-numeric: tabular-nums; }
.hub :global(small) { color: var(--muted-foreground); font-size: max(0.7rem, 3.8cqw); }
