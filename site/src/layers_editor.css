.layer {
  display: grid;
  flex: 1;
  grid-template-columns: repeat(3, minmax(0, 1fr));
  gap: 0.4rem;
  align-items: end;
}
.layer :global(label) {
  gap: 0.2rem;
  min-width: 0;
  font-size: 0.9rem;
  font-weight: 400;
  line-height: 1.1;
}
.layer :global(i) { display: block; font-size: 0.8rem; color: var(--faded-ink); }
.name { grid-column: span 2; }
.name input { border-left: 1.1rem solid var(--tint); }
.layer button { justify-self: end; }
.row { margin-top: 0.6rem; }

/* With room for a layer on one line, the first layer's labels head the columns. */
@media (width >= 56rem) {
  .layer { grid-template-columns: minmax(0, 2fr) repeat(6, minmax(0, 1fr)) auto; }
  .name { grid-column: auto; }
  .layers :global(li) { align-items: end; padding: 0; border: 0; box-shadow: none; }
  .layers :global(li + li label span) { display: none; }
}
