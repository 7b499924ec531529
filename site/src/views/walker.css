.likeness { display: block; flex: none; width: var(--likeness); height: auto }

.floating :global(.stroke) { fill: var(--vermilion) }

.hand-path { fill: none; stroke: white; stroke-width: 20; stroke-linecap: round; stroke-dasharray: 1 2 }

@media (prefers-reduced-motion: no-preference) {
  .hand-path { animation: paint-stroke 0.45s ease-in-out }
}

@keyframes paint-stroke { from { stroke-dashoffset: 1 } }
