@import "stet/look";

@palette { color: #7a4a22; gray: warm; buttons: ink }

:root {
  --paper: #f3ebd9;
  --plate: #fbf6e9;
  --ink: #2e251b;
  --faded-ink: #665843;
  --rule: #cdbd9c;
  --madder: #a3301f;
  --verdigris: #2f6349;
  --indigo: #27488c;

  --background: var(--paper);
  --foreground: var(--ink);
  --card: var(--plate);
  --radius: 3px;
  --font-size: 16px;
  --font-sans: "Iowan Old Style", "Palatino Linotype", Palatino, "Book Antiqua", "Liberation Serif", serif;
  --font-heading: var(--font-sans);
  font-variant-numeric: lining-nums tabular-nums;
}

.monograph { max-width: 100rem; margin-inline: auto; padding: 0 clamp(0.75rem, 2vw, 2rem) 3rem; }

.masthead {
  display: flex;
  flex-wrap: wrap;
  gap: 0.2rem 1.25rem;
  align-items: baseline;
  padding-block: 0.9rem 0.6rem;
  margin-bottom: 1rem;
  border-bottom: 4px double var(--ink);
}
.masthead h1 { font-size: 1.35rem; font-weight: 400; letter-spacing: 0.09em; text-transform: uppercase; }
.masthead p { flex: 1 1 16rem; margin: 0; font-style: italic; color: var(--faded-ink); }
