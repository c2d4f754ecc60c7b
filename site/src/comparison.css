.row { margin-top: 0.4rem; }
.comparison :global(tbody tr + tr td) { color: var(--indigo); }
.comparison :global(td:is(:nth-child(5), :last-child)) { text-wrap: balance; }
.comparison :global(td.halt) { text-wrap: balance; overflow-wrap: anywhere; }
.comparison :global(table:has(.halt) th) { text-wrap: balance; }
