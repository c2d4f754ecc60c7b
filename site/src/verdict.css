.verdict { display: flex; flex-wrap: wrap; gap: 0.75rem 2rem; align-items: start; }
.verdict > div { flex: 1 1 22rem; min-height: 5.2rem; }
h2 { margin: 0; font-size: 1.9rem; font-weight: 400; line-height: 1.15; color: var(--madder); }
.fits h2 { color: var(--verdigris); }
p { margin: 0.2rem 0 0; color: var(--faded-ink); line-height: 1.35; }
.remedy { color: var(--ink); overflow-wrap: anywhere; }

dl { display: flex; margin: 0; }
dl > div { padding-inline: 1.1rem; border-inline-start: 1px solid var(--rule); }
dl > div:last-child { padding-inline-end: 0; }
dt { font-size: 0.9rem; font-weight: 400; color: var(--faded-ink); }
dd { margin: 0; font-size: 1.5rem; line-height: 1.25; }
.deadline dd { color: var(--madder); }
dl dd.note { font-size: 0.9rem; font-style: italic; color: var(--faded-ink); }
/* On a line of its own, it doesn't squeeze the other figures. */
.machine { display: block; }

@media (width < 34rem) {
  h2 { font-size: 1.6rem; }
  dl { flex: 1; }
  dl > div { flex: none; align-content: end; padding-inline: 0.55rem; }
  dl > div:first-child { flex: 1; padding-inline-start: 0; border: 0; }
  dd { font-size: 1.15rem; }
  dt, dl dd.note { font-size: 0.8rem; }
  dl:has(.machine) .note { min-height: 2.5em; }
}
