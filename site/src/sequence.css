.steps { border: 0; font-variant-numeric: tabular-nums; }
.steps :global(tr) { --row-background: var(--card); }
.steps :global(td) { height: 2rem; padding-block: 0.2rem; white-space: normal; overflow-wrap: anywhere; }
.steps :global(tr:has(.rest)) { color: var(--muted-foreground); }
[data-field="start"], [data-field="time"] { white-space: nowrap; }
.step { display: inline-flex; gap: 0.5rem; align-items: center; font-weight: 600; }
.step.rest { padding-left: 1.1rem; font-weight: 400; }
.badge { flex: none; }
.note { color: var(--muted-foreground); font-size: 0.85rem; }

@media screen {
  .steps { max-height: 48rem; }
}

/* On a phone, each step takes two short lines. The table's own cards would take five. */
@media screen and (width < 46rem) {
  .steps { max-height: 70dvh; }
  .steps :global(:is(table, thead, tbody)) { display: block; width: auto !important; min-width: 0 !important; }
  .steps :global(colgroup) { display: none; }

  .steps :global(tr) {
    display: grid;
    grid-template: "start step step time" ". note amount amount" / max(3.2rem, var(--start-size) * 1ch) minmax(0, 1fr) auto auto;
    column-gap: 0.6rem;
  }

  .steps :global(thead) { position: absolute; clip-path: inset(50%); width: 1px !important; height: 1px; overflow: hidden; }
  .steps :global(tr:has(.step)) { padding-block: 0.35rem; border-bottom: 1px solid var(--border); }
  .steps :global(tr:has(.step) td) { width: auto; height: auto; padding: 0; border: 0; }
  .steps :global(td:has([data-field="start"])) { grid-area: start; }
  .steps :global(td:has(.step)) { grid-area: step; }
  .steps :global(td:has([data-field="amount"])) { grid-area: amount; }
  .steps :global(td:has([data-field="time"])) { grid-area: time; }
  .steps :global(td:has(.note)) { grid-area: note; }
  .note { display: block; padding-left: 1.1rem; }
}
