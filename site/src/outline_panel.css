.outline { display: flex; flex-direction: column; }
.blocks { flex: 1; margin-inline: -0.4rem; border: 0; background: none; }

.block { display: flex; flex: 1; gap: 0.45rem; align-items: center; min-width: 0; padding-block: 0.2rem; }
.title { display: flex; gap: 0.45rem; align-items: center; min-width: 0; }
.name { overflow: hidden; text-overflow: ellipsis; white-space: nowrap; }
.tags, .time, .lock { color: var(--muted-foreground); font-size: 0.85rem; }
.time { flex: none; font-variant-numeric: tabular-nums; }
.lock { display: flex; }
.badge { flex: none; }
.dot { opacity: 0.55; }

/* Tags that don't fit beside the name go below it, and the row grows to hold them all. */
.words { display: flex; flex: 1; flex-wrap: wrap; gap: 0 0.45rem; align-items: baseline; min-width: 0; }
.tags { line-height: 1.25; white-space: normal; }
.tags span { display: inline-block; }
.blocks :global([role="treeitem"]) { height: auto; min-height: 1.75rem; }

@media (pointer: coarse) {
  .blocks :global([role="treeitem"]) { min-height: 2.5rem; }
}

.group .name, .group .time { color: var(--foreground); font-weight: 700; }
.group .dot { border: 0.17rem solid var(--tint); width: 0.75rem; height: 0.75rem; background: none; opacity: 1; }
.left-out .name { color: var(--muted-foreground); text-decoration: line-through; }

@media screen {
  .blocks { max-height: 36rem; }
}

@media print {
  .panel-title button { display: none; }
}
