button {
  display: flex;
  gap: 0.5rem;
  align-items: center;
  max-width: 100%;
  min-height: 1.5rem;
  padding: 0;
  text-align: start;
}
button::before {
  content: "";
  flex: none;
  width: 1.3rem;
  height: 0.8rem;
  background: var(--tint);
  border: 1px solid var(--ink);
}
button span { max-width: 9rem; overflow: hidden; text-overflow: ellipsis; }
button[aria-pressed="true"] { text-decoration: underline; }
.part-dug { display: block; }
.shrinkage { display: block; color: var(--madder); text-wrap: balance; }
p.hint { margin-top: 0.5rem; }

/* data_table draws the table itself, so these rules reach it through :global. */
.layer-key :global(table) { font-size: 0.9rem; }
.layer-key :global(:is(th, td):nth-child(n + 4)) { line-height: 1.2; text-wrap: balance; }

/* A rule keeps a layer's days from being read as part of its margin. */
@media (width >= 34rem) {
  .layer-key :global(:is(th, td):nth-child(3)) { padding-inline-end: 0.7rem; }
  .layer-key :global(:is(th, td):nth-child(4)) {
    padding-inline-start: 0.7rem;
    border-inline-start: 1px solid var(--faded-ink);
  }
}

/* On a phone, a layer's two margins get a line of their own. */
@media (width < 34rem) {
  .layer-key :global(:is(table, thead, tbody)) { display: block; font-size: 0.85rem; }
  .layer-key :global(tr) {
    display: grid;
    grid-template-columns: 50% 27% 23%;
    padding-block: 0.15rem;
    background: var(--row-background);
    border-bottom: 1px solid var(--rule);
  }
  .layer-key :global(thead tr) { border-color: var(--ink); }
  .layer-key :global(tr :is(th, td)) { padding-inline: 0.2rem; border: 0; box-shadow: none; }
  .layer-key :global(td:nth-child(-n + 3)) { align-content: center; }
  .layer-key :global(:is(th, td):last-child) { grid-column: span 2; }
}
