ul, ol { display: grid; gap: 0.4rem; padding: 0; list-style: none; font-variant-numeric: tabular-nums; }
li { display: flex; gap: 0.5rem; align-items: baseline; margin: 0; }

.muscles li {
  padding-bottom: 0.35rem;
  background: linear-gradient(var(--heat-color) 0 0) left bottom / var(--share) 3px no-repeat;
}

.muscles b { font-weight: 600; }
.muscles small { color: var(--muted-foreground); }
.muscles span { margin-left: auto; }

.sides { display: flex; gap: 0.5rem; align-items: center; margin-top: 0.75rem; }
.kit { display: flex; flex-wrap: wrap; gap: 0.35rem; }
.changes { gap: 0.2rem; margin-top: 0.75rem; font-size: 0.9rem; }
.changes .muted { flex: none; min-width: 2.6rem; text-align: right; }

.overruns { border-color: var(--warning); }
.overruns h2 { display: flex; gap: 0.5rem; align-items: center; }
.overruns ol { gap: 0.2rem; overflow-wrap: anywhere; }

@media print {
  .overruns { margin-bottom: 1rem; }
}

@media screen {
  .changes, .overruns ol { max-height: 11rem; overflow-y: auto; }
}
