.verdict { display: flex; flex-wrap: wrap; gap: 0.75rem 2rem; align-items: start; }
.verdict > div { flex: 1 1 22rem; min-height: 5.2rem; }
h2 { margin: 0; font-size: 1.9rem; font-weight: 400; line-height: 1.15; color: var(--madder); }
.fits h2 { color: var(--verdigris); }
p { margin: 0.2rem 0 0; color: var(--faded-ink); line-height: 1.35; }
.remedy { color: var(--ink); overflow-wrap: anywhere; }

/* The figures share their rows, so they stay level when a heading or a note wraps. */
dl { display: grid; grid-template-columns: repeat(3, auto); gap: 0; margin: 0; }
dl > div {
  display: grid;
  grid-row: span 3;
  grid-template-rows: subgrid;
  padding-inline: 1.1rem;
  border-inline-start: 1px solid var(--rule);
}
dl > div:last-child { padding-inline-end: 0; }
dt { align-self: end; font-size: 0.9rem; font-weight: 400; color: var(--faded-ink); }
dd { margin: 0; font-size: 1.5rem; line-height: 1.25; }
.deadline dt { max-width: 9.5em; }
.deadline dd { color: var(--madder); }
dl dd.note { font-size: 0.9rem; font-style: italic; color: var(--faded-ink); }
/* On a line of its own, it doesn't squeeze the other figures. */
.machine { display: block; }

@media (width < 34rem) {
  h2 { font-size: 1.6rem; }
  dl { flex: 1; grid-template-columns: 1fr auto auto; }
  dl > div { padding-inline: 0.55rem; }
  dl > div:first-child { padding-inline-start: 0; border: 0; }
  dd { font-size: 1.15rem; }
  dt, dl dd.note { font-size: 0.8rem; }
}
