.drawing { position: relative; }
.section { display: block; width: 100%; font-size: 14px; user-select: none; }
text { font-style: italic; fill: var(--ink); }

.stratum { cursor: pointer; transition: opacity 0.15s; }
.dimmed { opacity: 0.35; }

.tint { fill: var(--tint); }
.hatch { fill: var(--hatch); stroke: var(--ink); stroke-width: 0.7; stroke-linejoin: round; }
.faint { opacity: 0.3; }
.leader { stroke: var(--ink); stroke-width: 0.6; }
.paving { stroke: #6d6355; stroke-width: 5; stroke-dasharray: 13 1.5 8 1.5 17 1.5; }
.paving.bare { stroke: var(--madder); stroke-width: 6; stroke-dasharray: none; }

.cutting, .floor-note { pointer-events: none; }
/* The far wall of the trench shows faintly through the hole. */
.hole { fill: var(--plate); opacity: 0.74; }
.planned { fill: none; stroke: var(--ink); stroke-width: 1.3; stroke-dasharray: 7 3 1.5 3; }
.pinned {
  fill: none;
  stroke: var(--indigo);
  stroke-width: 2.2;
  stroke-dasharray: 6 3;
  pointer-events: none;
}
.surface { fill: none; stroke: var(--ink); stroke-width: 2.2; stroke-linejoin: round; }

.heap text, .floor-note text { text-anchor: middle; }
.floor-note text {
  fill: var(--madder);
  stroke: var(--plate);
  stroke-width: 4;
  stroke-linejoin: round;
  paint-order: stroke;
}
.floor-note :is(rect, .leader) { fill: var(--plate); stroke: var(--madder); stroke-width: 1.2; }
.stop { stroke: var(--madder); stroke-width: 2.2; }

/* At 390 px the drawing is about half size, so its lettering is 11.6 px. Names run past its edge. */
@media (width < 34rem) {
  .drawing { width: 79.5vw; margin: 0 0 0.9rem -0.2rem; }
  .section { overflow: visible; font-size: 24px; }
}
