.choices {
  display: grid;
  grid-template-columns: repeat(auto-fit, minmax(max(13.5rem, 28%), 1fr));
  gap: 1.1rem 2rem;
  align-content: start;
}

.slider { display: grid; grid-template-columns: 1fr auto; gap: 0.1rem; }
.slider :global(input) { grid-column: 1 / -1; width: 100%; margin: 0; }

.crew-split { display: grid; grid-template-columns: minmax(0, 1fr); gap: 0.15rem; }
.line-up { display: flex; margin-inline: 16px; }
.line-up svg { flex: 1; min-width: 0; height: 2.1rem; fill: var(--tint); }
.jobs {
  display: flex;
  justify-content: space-between;
  margin: 0;
  padding: 0;
  list-style: none;
  font-size: 0.9rem;
}
.jobs li { margin: 0; font-weight: 700; color: var(--tint); }

.weather { display: grid; grid-template-columns: repeat(6, 1fr); gap: 0.25rem; }
.weather button {
  flex-direction: column;
  gap: 0;
  min-width: 0;
  height: auto;
  padding: 0.35rem 0 0.1rem;
  color: #85590f;
}
.weather button[aria-pressed="true"] {
  color: var(--plate);
  background: #4c6a80;
  border-color: #4c6a80;
}

.course { gap: 0.2rem; font-size: inherit; font-weight: 400; }

.echo {
  grid-column: 1 / -1;
  margin: 0;
  padding-top: 0.5rem;
  font-size: 1.1rem;
  color: var(--madder);
  border-top: 4px double var(--ink);
}
.echo.fits { color: var(--verdigris); }

@media (56rem <= width < 75rem) {
  .echo { display: none; }
}
