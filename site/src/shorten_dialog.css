/* It grows downward, so that the slider stays under the pointer when exercises are named as lost. */
.shorten {
  --top: max(1rem, 50dvh - 18rem);
  width: min(48rem, 100vw - 1rem);
  max-width: none;
  max-height: calc(100dvh - var(--top) - 1rem);
  margin-top: var(--top);
  border-radius: 1.1rem;
}

form { display: grid; grid-template-columns: minmax(0, 1fr); gap: 1rem; }
h2 { font-size: 1.7rem; }

.length { display: flex; gap: 1rem; align-items: center; }
.length .input { flex: none; width: 7rem; }
.length .input input { min-width: 0; font: 800 1.5rem var(--font-heading); }
.length [type="range"] { flex: 1; min-width: 0; }

.preview { display: grid; grid-template-columns: 16rem minmax(0, 1fr); gap: 1.75rem; }

/* The height is kept, so that the dialog doesn't jump when the outcome changes. */
.outcome { min-height: 20.5rem; }
.kept { display: flex; gap: 0.5rem; align-items: center; margin-block: 0.75rem -0.5rem; }

.notice {
  display: grid;
  gap: 0.75rem;
  place-content: center;
  justify-items: center;
  aspect-ratio: 1;
  padding: 2rem;
  border: 2px dashed var(--border);
  border-radius: 50%;
  text-align: center;
}

.cuts { display: flex; flex-direction: column; gap: 0.75rem; }
ul { max-height: 17rem; padding: 0 0.2rem 0 0; overflow-y: auto; list-style: none; }

li {
  display: grid;
  grid-template: "name verdict priority" "pips pips priority" / minmax(0, 1fr) auto auto;
  gap: 0.3rem 0.9rem;
  align-items: center;
  margin: 0;
  padding-block: 0.6rem;
  border-bottom: 1px solid var(--border);
}

li b { grid-area: name; overflow: hidden; text-overflow: ellipsis; white-space: nowrap; }
li select { grid-area: priority; }
.verdict { grid-area: verdict; color: var(--muted-foreground); }
.verdict.trimmed { color: var(--foreground); }
.pips { grid-area: pips; display: flex; gap: 3px; }
.pips i { flex: 1; height: 0.5rem; border-radius: 0.25rem; background: var(--tint); transition: opacity 0.15s; }
.pips .gone { opacity: 0.18; }
.cycles { grid-column: 1 / -1; color: var(--muted-foreground); }
.hint { margin-top: auto; color: var(--muted-foreground); font-size: 0.85rem; }

.lost { margin: 0; overflow-wrap: anywhere; }

footer { display: flex; flex-wrap: wrap; gap: 0.5rem; justify-content: end; margin: 0; }
footer input { flex: 1 1 16rem; min-width: 0; }

@media (width < 44rem) {
  .shorten { --top: 1rem; }
  .preview { grid-template-columns: minmax(0, 1fr); gap: 0.25rem; }
  .outcome { width: 14rem; min-height: 18.5rem; margin-inline: auto; }
}
