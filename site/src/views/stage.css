.wet-prints { transition: opacity 2.5s }
.wet-prints.lost { opacity: 0.45 }
.wet-prints.arrived { opacity: 0 }
.puzzled { fill: var(--vermilion); font-size: 38px; font-style: italic; text-anchor: middle }
.puzzled[data-role=friend] { fill: var(--indigo) }
