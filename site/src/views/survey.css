.survey, .labels { animation: appear 0.35s }
.shadows { fill: #2f4f4a; opacity: 0.11 }
.reach { fill: #d69a3c12; stroke: var(--vermilion); stroke-width: 1.5; stroke-opacity: 0.55 }

.sight-line, text { color: var(--faded-ink) }
.sight-line.picked, text.picked { color: var(--vermilion); font-weight: 700 }
.sight-line path { stroke: currentColor; stroke-width: 2; stroke-dasharray: 1 7; stroke-linecap: round }
.sight-line.hidden path { opacity: 0.4 }

/* The paper round the letters is wide enough to blot out whatever is between them. */
text {
  fill: currentColor;
  stroke: var(--paper);
  stroke-width: 0.36em;
  stroke-linejoin: round;
  paint-order: stroke;
  font-size: 21px;
  font-style: italic;
  text-anchor: middle;
}

@keyframes appear { from { opacity: 0 } }

@variant small-village {
  text { font-size: 30px }
}
