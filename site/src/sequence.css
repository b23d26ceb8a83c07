.steps { border: 0; font-variant-numeric: tabular-nums; }
.steps :global(tr) { --row-background: var(--card); }
.steps :global(td) { height: 2rem; padding-block: 0.2rem; }
.steps :global(tr:has(.rest)) { color: var(--muted-foreground); }
.step { display: inline-flex; gap: 0.5rem; align-items: center; font-weight: 600; white-space: nowrap; }
.step.rest { padding-left: 1.1rem; font-weight: 400; }
.note { color: var(--muted-foreground); font-size: 0.85rem; }

@media screen {
  .steps { max-height: 42rem; }
}
