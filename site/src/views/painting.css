@media (prefers-reduced-motion: no-preference) {
  .dries { animation: dry 1.8s backwards }
  .inscription { animation-delay: 0.8s }
}

@keyframes dry { from { opacity: 0 } }
