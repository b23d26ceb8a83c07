@import "stet/look";

@palette { color: #d9481c; gray: warm }

:root {
  --radius: 0.6rem;
  --font-heading: "Avenir Next Condensed", "Roboto Condensed", "Arial Narrow", "Liberation Sans Narrow", sans-serif-condensed, system-ui, sans-serif;
  --paper: light-dark(#f7f3ee, #141110);
  --heat-color: light-dark(#dc3d0c, #ff7445);
}

html, body { background: var(--paper); }
h1, h2 { margin: 0; font-family: var(--font-heading); font-weight: 800; letter-spacing: 0; }
p, ul, ol, dl { margin: 0; }

/* Each top-level block of a workout has one of these, in the dial and wherever else it's named. */
.tint-0 { --tint: light-dark(#0f9d8c, #2cc5b2); }
.tint-1 { --tint: light-dark(#e8501f, #ff7445); }
.tint-2 { --tint: light-dark(#7455dc, #a08bff); }
.tint-3 { --tint: light-dark(#db9500, #f5b83d); }
.tint-4 { --tint: light-dark(#2380e0, #5aaaff); }
.tint-5 { --tint: light-dark(#d63c86, #f772b0); }

.top-bar, .warnings, main { max-width: 88rem; margin-inline: auto; padding-inline: clamp(0.75rem, 2.5vw, 2rem); }
.top-bar { display: flex; align-items: center; justify-content: space-between; height: 3.5rem; }
main { display: grid; grid-template-columns: minmax(0, 1fr); gap: 1rem; padding-bottom: 3rem; }

/* Trouble with saving stays in sight, however far down the page the coach is working. */
.warnings { position: sticky; top: 0.5rem; z-index: 6; }
.warnings .alert { margin-bottom: 1rem; }

.logo {
  display: flex;
  gap: 0.6rem;
  align-items: center;
  color: inherit;
  font: 800 1.2rem var(--font-heading);
  letter-spacing: 0.02em;
  text-decoration: none;
  text-transform: uppercase;
}

.logo img { width: 1.75rem; height: 1.75rem; }

.panel {
  min-width: 0;
  padding: 1rem 1.1rem;
  border: 1px solid var(--border);
  border-radius: 1.1rem;
  background: var(--card);
}

.panel-title { display: flex; flex-wrap: wrap; gap: 0.25rem 0.75rem; align-items: center; margin-bottom: 0.6rem; }
.panel-title h2 { margin-right: auto; font-size: 1.2rem; }
.dot { display: inline-block; flex: none; width: 0.6rem; height: 0.6rem; border-radius: 50%; background: var(--tint); }

@media print {
  html, body { background: none; print-color-adjust: exact; }
  .top-bar .button, .warnings { display: none; }
}
