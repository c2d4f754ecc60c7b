.row { margin-top: 0.4rem; }
.comparison :global(tbody tr + tr td) { color: var(--indigo); }
.comparison :global(td:nth-child(-n + 4)) { white-space: nowrap; }
