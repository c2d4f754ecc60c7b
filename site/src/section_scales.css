text { font-size: 13px; fill: var(--ink); }
.before { text-anchor: end; }
.centered { text-anchor: middle; }
.aside { font-style: italic; fill: var(--faded-ink); }

.rod { fill: var(--plate); stroke: var(--ink); stroke-width: 0.7; }
.rod.red { fill: var(--madder); }
.rod.black { fill: var(--ink); }

.step { fill: #a8845030; stroke: var(--ink); stroke-width: 0.8; }
.floor { fill: var(--madder); }

@media (width < 34rem) {
  text { font-size: inherit; }
  .from-above { translate: 60px -8px; }
  .scale-bar { translate: 0 24px; }
  .scale-bar .aside { translate: 170px; }
}
