.wet-prints { fill: var(--ink); transition: opacity 2.5s }
.drying { opacity: 0.5 }
.puzzled { fill: var(--vermilion); font-size: 38px; font-style: italic }
