.charts { --axis-width: 2.9rem; display: flex; flex: 1; flex-direction: column; }

figure {
  display: grid;
  flex: 3;
  grid-template: auto minmax(4.5rem, 1fr) / var(--axis-width) minmax(0, 1fr);
  gap: 0;
  margin: 0 0 0.4rem;
}
.chart-crew { flex: 2.2; grid-template-rows: auto minmax(3rem, 1fr); margin: 0; }
figcaption {
  display: flex;
  grid-column: 2;
  gap: 0.6rem;
  align-items: baseline;
  margin: 0;
  font-size: 0.95rem;
  color: var(--ink);
  white-space: nowrap;
}
figcaption i { color: var(--indigo); }
.swatch { font-size: 0.85rem; }
.swatch::before {
  content: "";
  display: inline-block;
  width: 0.65em;
  height: 0.65em;
  margin-right: 0.25em;
  background: var(--tint);
  outline: 1px solid #2e251b55;
}

.legend {
  display: flex;
  flex-wrap: wrap;
  gap: 0 0.8rem;
  justify-content: center;
  margin: 0;
  color: var(--faded-ink);
}
.past-the-end { --tint: #efdacd; }

.axis {
  display: flex;
  flex-direction: column;
  justify-content: space-between;
  align-items: end;
  padding-right: 0.3rem;
  font-size: 0.8rem;
  line-height: 1;
  color: var(--faded-ink);
  white-space: nowrap;
}
.hangs .axis { flex-direction: column-reverse; }

svg {
  width: 100%;
  height: 100%;
  contain: size;
  overflow: visible;
  outline: 1px solid var(--rule);
  cursor: crosshair;
}
svg * { vector-effect: non-scaling-stroke; }

.column { fill: var(--tint); stroke: #2e251b66; stroke-width: 0.5; }
.stage-rain { --tint: #9db4c4; }
.stage-floor { --tint: #b9594a; }
.stage-closed { --tint: #e9e1cd; }
.rain { fill: #dde6ea; }
.lit { fill: #ffe9a3; mix-blend-mode: multiply; shape-rendering: crispEdges; }
.veil { fill: var(--plate); opacity: 0.68; shape-rendering: crispEdges; }
.overrun { fill: var(--madder); opacity: 0.14; }
.pinned { fill: none; stroke: var(--indigo); stroke-width: 2; }
.season-end { stroke: var(--ink); stroke-width: 1.5; }
.deadline { stroke: var(--madder); stroke-width: 2; stroke-dasharray: 5 3; }
.halt { stroke: var(--verdigris); stroke-width: 2; }
.cursor { fill: none; stroke: var(--ink); stroke-width: 1.3; }

@media (width < 34rem) {
  figcaption { gap: 0.35rem; font-size: 0.85rem; }
  .swatch { font-size: 0.72rem; }
}
