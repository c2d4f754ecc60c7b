/* A column is as wide as a grip, which never outgrows the room that the layout gives it. */
.grip {
  --size: min(24px, var(--room));
  /* The layers begin about 6% of the way across, so this puts a whole ◇ inside their edge. */
  --first-column: 9%;
  position: absolute;
  left: calc(var(--first-column) + var(--column) * var(--size));
  display: grid;
  place-items: center;
  width: var(--size);
  aspect-ratio: 1;
  translate: -50% -50%;
  cursor: ns-resize;
  touch-action: none;
  user-select: none;
}
.grip::before {
  content: "";
  width: 10px;
  height: 10px;
  rotate: 45deg;
  background: var(--plate);
  border: 1.5px solid var(--ink);
}
.grip.held::before { background: var(--ink); }

/* The label is above the finger. To stay on the drawing, it slides back by as large a share of its
   own width as its grip is along the drawing's. */
span {
  display: none;
  position: absolute;
  bottom: 130%;
  left: 50%;
  translate: calc(-1 * var(--first-column) - var(--column) * var(--room));
  width: max-content;
  max-width: 14rem;
  padding-inline: 0.35rem;
  font-size: 0.85rem;
  color: var(--plate);
  background: var(--ink);
  overflow-wrap: anywhere;
  pointer-events: none;
}
.grip:is(:hover, :focus-visible, .held) { z-index: 1; }
.grip:is(:focus-visible, .held) span { display: block; }

/* A finger's hover lingers, and would leave a label over the other grips. */
@media (hover: hover) {
  .grip:hover::before { background: var(--ink); }
  .grip:hover span { display: block; }
}
