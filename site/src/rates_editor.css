.rates {
  display: grid;
  grid-template-columns: repeat(auto-fit, minmax(16rem, 1fr));
  gap: 1rem 2rem;
}
.rates :global(label) {
  display: grid;
  grid-template-columns: 1fr 5.2rem;
  gap: 0.5rem;
  align-items: center;
  font-size: 0.95rem;
  font-weight: 400;
  line-height: 1.15;
}
.rates label:has([type="date"]) { grid-template-columns: 1fr 9.5rem; }
.rates :global(label input) { grid-area: 1 / 2; }
.rates :global(label span) { grid-area: 1 / 1; }
.rates :global(i) { color: var(--faded-ink); white-space: nowrap; }
