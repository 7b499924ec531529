.help { width: min(36rem, 94vw); max-width: none }
.meanings { width: 100% }
.meanings :global([data-stroke=arch]) { fill: var(--vermilion) }
p, li { line-height: 1.35 }
.keys { font-size: 0.9rem }
h3 { font-size: 1.2rem; font-style: italic; font-weight: 400 }
.pair { --likeness: 2.4rem; display: flex; align-items: center; gap: 0.5rem }
.pair p { margin: 0 0 0 0.4rem }
