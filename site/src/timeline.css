.strip {
  position: relative;
  height: 1.1rem;
  margin-left: var(--axis-width);
  font-size: 0.85rem;
  line-height: 1.1rem;
}
.strip span { position: absolute; padding-inline: 0.25rem; white-space: nowrap; }
.flag { --line: 2px dashed; color: var(--madder); border-left: var(--line); }
.flag.flipped { translate: calc(1px - 100%); border-left: 0; border-right: var(--line); }
.flag.halt { --line: 2px solid; color: var(--verdigris); }
.week { color: var(--faded-ink); border-left: 1px solid; }

.day-picker {
  display: grid;
  grid-template-columns: var(--axis-width) minmax(0, 1fr);
  align-items: center;
  margin-top: 0.3rem;
}
.day-picker :global(input) { min-width: 0; margin: 0; }
.today { margin: 0.3rem 0 0; overflow-wrap: anywhere; }
.account { min-height: 2.6em; }
