.help { width: min(36rem, 94vw); max-width: none }
.meanings { width: 100% }
.meanings :global([data-stroke=arch]) { fill: var(--vermilion) }
p, li { line-height: 1.35 }
.keys { font-size: 0.9rem }
