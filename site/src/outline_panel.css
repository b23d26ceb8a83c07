.outline { display: flex; flex-direction: column; }
.blocks { flex: 1; margin-inline: -0.4rem; border: 0; background: none; }

.block { display: flex; flex: 1; gap: 0.45rem; align-items: center; min-width: 0; padding-block: 0.2rem; }
.name, .tags { overflow: hidden; text-overflow: ellipsis; white-space: nowrap; }
.tags { flex: 1 1 0; min-width: 3rem; }
.tags, .time, .lock { color: var(--muted-foreground); font-size: 0.85rem; }
.time { flex: none; font-variant-numeric: tabular-nums; }
.lock { display: flex; }
.badge { flex: none; }
.dot { opacity: 0.55; }

/* A row has room for two lines, which keeps the interval in sight on a phone. */
.on-clock .tags { min-width: 4.7rem; max-height: 2lh; line-height: 1.05; white-space: normal; }

.group .name, .group .time { color: var(--foreground); font-weight: 700; }
.group .dot { border: 0.17rem solid var(--tint); width: 0.75rem; height: 0.75rem; background: none; opacity: 1; }
.left-out .name { color: var(--muted-foreground); text-decoration: line-through; }

@media screen {
  .blocks { max-height: 36rem; }
}

@media print {
  .panel-title button { display: none; }
}
