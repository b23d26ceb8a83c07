.workout { display: grid; grid-template-columns: minmax(0, 1fr); gap: 1rem; outline: none; }
.heading { display: flex; flex-wrap: wrap; gap: 0.5rem 1rem; align-items: center; }
.titles { flex: 1 1 16rem; min-width: 0; }
.tools { display: flex; flex-wrap: wrap; gap: 0.4rem; }
h1 { font-size: clamp(1.7rem, 4vw, 2.4rem); line-height: 1.1; overflow-wrap: anywhere; }

.bench, .results { display: grid; gap: 1rem; }
.bench { grid-template-columns: minmax(0, 1.3fr) minmax(20rem, 0.95fr) minmax(0, 1fr); }
.results { grid-template-columns: minmax(0, 2.29fr) minmax(0, 1fr); align-items: start; }

@media screen and (width < 70rem) {
  .bench { grid-template-columns: minmax(0, 1.2fr) minmax(19rem, 1fr); }
  .bench > :global(.overview) { grid-column: 1 / -1; }
  .results { grid-template-columns: minmax(0, 1fr); }
}

@media screen and (width < 46rem) {
  .bench { grid-template-columns: minmax(0, 1fr); }
  .bench > :global(.overview) { order: -1; }
  .tools { flex: 1; }
  .tools .start { margin-left: auto; }
}

/* A printout has the outline beside the dial, and then the whole sequence and the totals. */
@media print {
  .workout, .results { display: block; }
  .tools, .bench > :global(.inspector) { display: none; }
  .bench { grid-template-columns: 1.5fr 1fr; margin-block: 1rem; }
  .results .stack { display: grid; grid-template-columns: 1fr 1fr; margin-top: 1rem; break-inside: avoid; }
}
