.round-clock, .round-sets { container-type: size; }
.round-clock { display: grid; align-content: center; white-space: nowrap; }
.round-clock p, ol { font-family: var(--font-heading); font-variant-numeric: tabular-nums; }
.round { font-size: min(13cqw, 22cqh); font-weight: 700; line-height: 1.1; }
.left { color: var(--muted-foreground); font-size: min(9cqw, 14cqh); line-height: 0.95; }
.left strong { display: block; color: var(--foreground); font-size: min(36cqw, 64cqh); font-weight: 800; }

/* The sets are as large as lets them all fit, down to a size below which they scroll instead. */
.round-sets { grid-column: 1 / -1; }

ol {
  max-height: 100%;
  padding: 0;
  overflow-y: auto;
  font-size: max(1.25rem, 4.2cqw, min(13cqw, 215cqw / var(--letters), 78cqh / var(--lines)));
  font-weight: 700;
  line-height: 1.25;
  list-style: none;
  overflow-wrap: anywhere;
}

li { margin: 0; padding-left: 0.35em; border-left: 0.15em solid transparent; }
li[aria-current="true"] { border-color: var(--primary-text); }
li b { display: inline-block; color: var(--primary-text); font-weight: inherit; }
