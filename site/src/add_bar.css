.add-bar { display: flex; gap: 0.5rem; margin-top: auto; padding-top: 0.75rem; }
.add-bar :global(input) { flex: 1; min-width: 0; text-overflow: ellipsis; }
.template { display: grid; text-align: start; }
.template small { color: var(--muted-foreground); }

@media print {
  .add-bar { display: none; }
}
