@import "stet/look";

@palette { color: #7a4a22; gray: warm; buttons: ink }

:root {
  color-scheme: light;
  --paper: #f3ebd9;
  --plate: #fbf6e9;
  --ink: #2e251b;
  --faded-ink: #665843;
  --rule: #cdbd9c;
  --madder: #a3301f;
  --verdigris: #2f6349;
  --indigo: #27488c;

  --background: var(--paper);
  --foreground: var(--ink);
  --card: var(--plate);
  --popover: var(--plate);
  --secondary: color-mix(in srgb, #a07828 20%, var(--plate));
  --accent: color-mix(in srgb, #a07828 30%, var(--plate));
  --border: var(--rule);
  --muted-foreground: var(--faded-ink);
  --radius: 3px;
  --font-size: 16px;
  --font-sans: "Iowan Old Style", "Palatino Linotype", Palatino, "Book Antiqua", "Liberation Serif", serif;
  --font-heading: var(--font-sans);
  font-variant-numeric: lining-nums tabular-nums;
}

.monograph { max-width: 100rem; margin-inline: auto; padding: 0 clamp(0.75rem, 2vw, 2rem) 3rem; }

.masthead {
  display: flex;
  flex-wrap: wrap;
  gap: 0.2rem 1.25rem;
  align-items: baseline;
  padding-block: 0.9rem 0.6rem;
  margin-bottom: 1rem;
  border-bottom: 4px double var(--ink);
}
.masthead h1 {
  margin: 0;
  font-size: 1.35rem;
  font-weight: 400;
  letter-spacing: 0.09em;
  text-transform: uppercase;
}
.toolbar { --gap: 0.25rem; align-self: center; }
.masthead p { flex: 1 1 16rem; margin: 0; font-style: italic; color: var(--faded-ink); }

/* A plate has a double frame, and a title in small capitals. */
.plate {
  display: flex;
  flex-direction: column;
  min-width: 0;
  padding: 0.7rem 1rem 0.9rem;
  background: var(--plate);
  border: 1px solid var(--ink);
  outline: 1px solid var(--rule);
  outline-offset: -5px;
}
/* A name in very wide letters mustn't widen the page. */
.plate:has(.section) { overflow-x: clip; }
.plate > h2 {
  margin-bottom: 0.4rem;
  font-size: 1rem;
  font-weight: 400;
  font-style: italic;
  letter-spacing: 0;
  text-align: center;
}
.plate > h2 span { font-style: normal; font-variant-caps: small-caps; letter-spacing: 0.08em; }

/* Each soil has a tint and a hatching, wherever it's drawn. */
.hatching { position: absolute; width: 0; height: 0; }
.hatching path {
  fill: none;
  stroke: var(--ink);
  stroke-width: 0.75;
  stroke-linecap: round;
  opacity: 0.65;
}
.soil-loam { --tint: #a8916b; --hatch: url(#hatch-loam); }
.soil-rubble { --tint: #cdc3ad; --hatch: url(#hatch-rubble); }
.soil-silt { --tint: #aebfae; --hatch: url(#hatch-silt); }
.soil-midden { --tint: #8f8268; --hatch: url(#hatch-midden); }
.soil-burnt { --tint: #d2825c; --hatch: url(#hatch-burnt); }
.soil-clay { --tint: #dcb25f; --hatch: url(#hatch-clay); }
.soil-sand { --tint: #ecd79f; --hatch: url(#hatch-sand); }
.soil-ash { --tint: #b4b0b8; --hatch: url(#hatch-ash); }
.soil-peat { --tint: #8a6a58; --hatch: url(#hatch-peat); }
.soil-gravel { --tint: #cfa48d; --hatch: url(#hatch-gravel); }
.soil-natural { --tint: #efe6cf; --hatch: url(#hatch-natural); }
.soil-spoil { --tint: #cdb48c; --hatch: url(#hatch-spoil); }

/* So does each job. */
.job-digging { --tint: #8f5524; }
.job-recording { --tint: #74447a; }
.job-washing { --tint: #246d73; }
.job-backfilling { --tint: #cdb48c; }
.job-idle { --tint: #9fa3a1; }

.hint {
  margin: 0;
  font-size: 0.9rem;
  font-style: italic;
  line-height: 1.3;
  color: var(--faded-ink);
}

/* On a wide screen the choices stay in view, beside whatever they change. */
.desk {
  display: grid;
  grid-template-columns: minmax(0, 1fr);
  gap: 1rem;
  max-width: none;
  padding: 0;
}

/* On a narrow one they come first, and the drawings follow before any comparison. */
@media (width < 56rem) {
  .desk > .spread { order: 1; }
}

@media (width >= 56rem) {
  .desk { grid-template-columns: minmax(0, 1.15fr) minmax(0, 1fr); }
  .desk > :is(.verdict, .choices, .spread) { grid-column: span 2; }
}

@media (width >= 75rem) {
  .desk { grid-template-columns: 15.5rem minmax(0, 1.15fr) minmax(0, 1fr); }
  .desk > .choices {
    grid-area: 1 / 1 / span 7;
    position: sticky;
    top: 1rem;
    align-self: start;
    max-height: calc(100dvh - 1rem);
    overflow-y: auto;
    padding-inline: 3px 0.75rem;
  }
}

/* Tables are ruled as in a book. */
.ruled { border: 0; border-radius: 0; background: none; }
.ruled table { font-size: 0.95rem; }
.ruled tr { --row-background: var(--plate); }
.ruled tr.lit { --row-background: #ffe9a3; }
.ruled :is(th, td) { height: auto; padding: 0.1rem 0.4rem; }
.ruled th {
  font-size: inherit;
  font-style: italic;
  font-weight: 400;
  background: var(--plate);
  border-bottom: 1px solid var(--ink);
}

fieldset {
  display: grid;
  gap: 0.45rem;
  align-content: start;
  min-width: 0;
  margin: 0;
  padding: 0;
  border: 0;
}
legend {
  width: 100%;
  margin-bottom: 0.5rem;
  padding: 0;
  font-size: 1.1rem;
  font-weight: 400;
  font-variant-caps: small-caps;
  letter-spacing: 0.06em;
  border-bottom: 1px solid var(--ink);
}
