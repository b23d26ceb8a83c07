.player {
  display: grid;
  grid-template: auto minmax(0, 1fr) / repeat(2, minmax(0, 1fr));
  gap: 1rem 3rem;
  width: 100vw;
  max-width: none;
  height: 100dvh;
  max-height: none;
  margin: 0;
  padding: 1rem clamp(1rem, 3vw, 3rem) 2rem;
  border: 0;
  border-radius: 0;
  background: #141110;
}

.player > * { margin: 0; }
header { display: flex; grid-column: 1 / -1; gap: 0.5rem; align-items: center; }
h2 { margin-right: auto; overflow: hidden; font-size: 1.4rem; text-overflow: ellipsis; white-space: nowrap; }

.player .face { place-self: center; width: min(100%, 100dvh - 8rem); }
.face .countdown { font-size: 15cqw; }

/* On the clock, the dial makes way for the round, and fades so that its figures can stay large. */
.player .face.on-clock {
  display: grid;
  grid-template: auto minmax(0, 1fr) / minmax(0, min(36%, 30dvh)) minmax(0, 1fr);
  gap: 0.75rem 5%;
  place-self: stretch;
  width: auto;
}

.on-clock :global(svg) { opacity: 0.3; }
.face.on-clock :global(.hub) { inset: 0; }
.face.on-clock .countdown { font-size: 30cqw; }
.face.on-clock .to-go { color: inherit; font-size: max(0.75rem, 9cqw); }

.side { display: grid; grid-template-columns: minmax(0, 1fr); gap: 2rem; align-content: center; }

/* The buttons keep their room, and words that don't fit in the rest scroll. */
.cue { display: flex; flex-direction: column; gap: 0.5rem; min-height: min(19rem, 38dvh); overflow-y: auto; overflow-wrap: anywhere; }
.cue > :global(*) { flex: none; }
h3 { margin: 0; font: 800 clamp(2.5rem, min(7vw, 12dvh), 6rem) / 1 var(--font-heading); letter-spacing: 0; }
.resting { color: #2cc5b2; }
.amount { color: var(--primary-text); font: 700 clamp(1.4rem, 3.2vw, 2.75rem) var(--font-heading); }
.place, .next { color: var(--muted-foreground); font-size: clamp(1rem, 1.6vw, 1.4rem); }
.place { min-height: 1.5em; }
.next { margin-top: auto; }

.controls { display: flex; gap: 0.75rem; }
.controls :global(button) { min-width: 3.5rem; height: 3.5rem; border-radius: 1.75rem; font-size: 1.25rem; }
.controls .primary { flex: 0 1 11rem; }

/* A phone that's held sideways has room for a name of two lines and the next set, if all is smaller. */
@media (orientation: landscape) and (height < 30rem) {
  .player { gap: 0.25rem 1.5rem; padding-block: 0.5rem 0.75rem; }
  .side { gap: 0.5rem; }
  .cue { gap: 0.2rem; min-height: min(12rem, 55dvh); }
  h3 { font-size: min(5vw, 10dvh); }
  .controls :global(button) { height: 3rem; }
}

@media (orientation: portrait) {
  .player { grid-template: auto minmax(0, 1fr) auto / minmax(0, 1fr); }
  .player .face { width: min(100%, 44dvh); }
  .side { gap: 1rem; text-align: center; }
  .cue { min-height: 12rem; max-height: 45dvh; }
  .controls { justify-content: center; }
}
