/* The grips are staggered, so that those of a thin layer don't cover each other. */
.grip {
  position: absolute;
  left: calc(9% + var(--column) * 4.5%);
  display: grid;
  place-items: center;
  width: 24px;
  height: 24px;
  translate: -50% -50%;
  cursor: ns-resize;
  touch-action: none;
  user-select: none;
}
.grip::before {
  content: "";
  width: 10px;
  height: 10px;
  rotate: 45deg;
  background: var(--plate);
  border: 1.5px solid var(--ink);
}
.grip:is(:hover, .held)::before { background: var(--ink); }

span {
  display: none;
  position: absolute;
  left: 100%;
  z-index: 1;
  padding-inline: 0.35rem;
  font-size: 0.85rem;
  color: var(--plate);
  background: var(--ink);
  white-space: nowrap;
  pointer-events: none;
}
.grip:is(:hover, :focus-visible, .held) span { display: block; }
