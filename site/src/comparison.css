.row { margin-top: 0.4rem; }
.comparison :global(tbody tr + tr td) { color: var(--indigo); }
.comparison :global(td:is(:nth-child(5), :last-child)) { text-wrap: balance; }
