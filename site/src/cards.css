.intro {
  display: flex;
  flex-wrap: wrap;
  gap: 1.25rem 2rem;
  align-items: end;
  justify-content: space-between;
  padding-block: 1.25rem 0.75rem;
}

h1 { font-size: clamp(2rem, 5vw, 3.25rem); line-height: 1.02; }
h1 span { color: var(--primary-text); white-space: nowrap; }
.intro p { max-width: 40rem; margin-top: 0.75rem; color: var(--muted-foreground); font-size: 1.05rem; }

.cards {
  display: grid;
  grid-template-columns: repeat(auto-fill, minmax(16.5rem, 1fr));
  gap: 1.25rem;
  padding: 0;
  list-style: none;
}

.workout-card {
  position: relative;
  display: flex;
  flex-direction: column;
  gap: 0.6rem;
  margin: 0;
  padding: 1.25rem;
  border: 1px solid var(--border);
  border-radius: 1.1rem;
  background: var(--card);
  break-inside: avoid;
}

.art { width: min(100%, 15rem); margin: 0 auto 0.4rem; }
h2 { font-size: 1.5rem; line-height: 1.15; overflow-wrap: anywhere; }
h2 a { color: inherit; text-decoration: none; }

/* The title's link covers the whole card. */
h2 a::after { content: ""; position: absolute; inset: 0; border-radius: 1.1rem; }
.workout-card:hover { border-color: var(--primary); box-shadow: 0 0.5rem 1.5rem -0.75rem rgb(60 25 0 / 0.35); }

.source { display: flex; gap: 0.4rem; color: var(--primary-text); font-size: 0.85rem; }
.source :global(svg) { flex: none; margin-top: 0.15em; }
.workout-card .source { margin-top: -0.4rem; }

.sections { display: grid; gap: 0.2rem; padding: 0; list-style: none; }
.sections li { display: flex; gap: 0.5rem; align-items: center; min-width: 0; margin: 0; }
.sections [role="img"] { display: flex; color: var(--muted-foreground); font-size: 0.8em; }
.name { overflow: hidden; text-overflow: ellipsis; white-space: nowrap; }
.count { flex: none; margin-left: auto; color: var(--muted-foreground); }
.interval, .switching { flex: none; color: var(--muted-foreground); font-size: 0.85em; }
.left-out .name { color: var(--muted-foreground); text-decoration: line-through; }

/* These words have a line of their own, so that they don't squeeze the name. */
.switching { width: 100%; padding-inline-start: 1.1rem; }
.sections li:has(.switching) { flex-wrap: wrap; row-gap: 0; }
.sections li:has(.switching) .name { flex: 1 1 0; max-width: max-content; }

.kit {
  display: flex;
  gap: 0.5rem;
  margin-top: auto;
  padding-top: 0.7rem;
  border-top: 1px solid var(--border);
  color: var(--muted-foreground);
  font-size: 0.85rem;
}

.kit :global(svg) { flex: none; margin-top: 0.15em; }

@media print {
  .intro { display: none; }
}
