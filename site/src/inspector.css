.inspector { display: flex; flex-direction: column; gap: 0.7rem; }

.name {
  width: 100%;
  border-color: var(--border);
  font: 800 1.35rem var(--font-heading);
}

/* The groups of settings come from other files, and are all styled here. */
.inspector :global(.fields) {
  display: grid;
  grid-template-columns: repeat(2, minmax(0, 1fr));
  gap: 0.45rem 0.75rem;
  align-items: start;
  margin: 0;
  padding: 0;
  border: 0;
}

.inspector :global(legend) {
  width: 100%;
  margin-bottom: 0.35rem;
  padding: 0.6rem 0 0;
  border-top: 1px solid var(--border);
  color: var(--primary-text);
  font-size: 0.72rem;
  font-weight: 700;
  letter-spacing: 0.06em;
  text-transform: uppercase;
}

.inspector :global(label) { gap: 0.2rem; font-size: 0.85rem; font-weight: 500; }
.inspector :global(label small) { overflow: hidden; text-overflow: ellipsis; white-space: nowrap; }
.inspector :global(.input input), .inspector :global(select) { width: 100%; min-width: 0; }
.inspector :global(.switch), .inspector :global(.muscles), .inspector :global(.whole) { grid-column: 1 / -1; }
.inspector :global(.switch) { gap: 0.55rem; }
.inspector :global(.aside) { align-self: end; color: var(--muted-foreground); font-size: 0.8rem; }

.inspector :global(.muscles) { display: flex; flex-wrap: wrap; gap: 0.3rem; }
.inspector :global(.muscles button) { padding-inline: 0.6rem; border-radius: 1rem; }
.inspector :global(.muscles [aria-pressed="true"]) { border-color: var(--primary); background: var(--primary); color: var(--primary-foreground); }

.guide { display: grid; gap: 0.7rem; margin-top: auto; padding: 0.9rem 1rem; border-radius: 0.75rem; background: var(--paper); color: var(--muted-foreground); list-style: none; }
.guide li { margin: 0; }
.guide b { color: var(--foreground); }

.top { display: flex; gap: 0.5rem; align-items: center; }
.done { display: none; }

/* On a phone, a block's settings slide over the bottom of the window, and the outline stays usable. */
@media screen and (width < 46rem) {
  .for-block {
    position: fixed;
    inset: auto 0 0;
    z-index: 5;
    max-height: 48dvh;
    overflow-y: auto;
    overscroll-behavior: contain;
    border-radius: 1.1rem 1.1rem 0 0;
    box-shadow: 0 -0.5rem 2rem rgb(0 0 0 / 0.25);
  }

  .for-block .done { display: inline-flex; }
}
