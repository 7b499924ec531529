.scene {
  position: relative;
  width: min(100cqw, 100cqh * var(--shape));
  aspect-ratio: var(--shape);
  box-shadow: var(--lift);
  user-select: none;
}

/* Each picture has a layer to itself, so the washes aren't painted again at every footstep. */
svg { position: absolute; inset: 0; width: 100%; height: 100%; will-change: transform }
