.size-map { display: flex; flex-wrap: wrap; gap: 1rem 2rem; align-items: center; }
.stack { flex: 1 1 14rem; }
.advice { margin: 0; font-size: 1.15rem; line-height: 1.35; }
.advice b { white-space: nowrap; }

.map {
  display: grid;
  flex: 3 1 34rem;
  grid-template-columns: auto repeat(20, minmax(0, 1fr));
  gap: 1px;
  min-width: 0;
  font-size: clamp(0.55rem, 2vw, 0.85rem);
  text-align: center;
}
.map span { align-self: center; color: var(--faded-ink); }
.upright { grid-row: span 12; writing-mode: vertical-rl; rotate: 180deg; font-style: italic; }
.across { grid-column: 1 / -1; font-style: italic; }

.outcome-fits { --fill: #a9c6a8; }
.outcome-late { --fill: #edcdbb; }
.outcome-too_narrow { --fill: repeating-linear-gradient(135deg, #c9bda3 0 1px, #f0e8d5 1px 5px); }
.halted { --fill: var(--tint); }
/* Among the layers' tints, a pale green would pass for silt. */
.halting .outcome-fits { --fill: var(--verdigris); }
.halting .square.outcome-fits { color: var(--plate); }
.square {
  display: grid;
  place-content: center;
  height: 1.55rem;
  background: var(--fill);
  cursor: pointer;
}
.square:hover { outline: 1px solid var(--ink); }
.square.current { z-index: 1; font-weight: 700; outline: 2px solid var(--ink); }
.halting .square.current { box-shadow: inset 0 0 0 1.5px var(--plate); }

ul { margin: 0; padding: 0; list-style: none; }
li { margin: 0; }
.halts p { margin: 0 0 0.2rem; line-height: 1.3; }
.halts ul { display: flex; flex-wrap: wrap; gap: 0 1rem; overflow-wrap: anywhere; }
li::before {
  content: "";
  display: inline-block;
  width: 1.3rem;
  height: 0.8rem;
  margin-right: 0.5rem;
  background: var(--fill);
  border: 1px solid var(--ink);
}
