.request { grid-area: request; display: flex; align-items: center; gap: 1.1rem }

.sketch {
  flex: none;
  width: 8.5rem;
  background: var(--paper);
  box-shadow: var(--lift);
  rotate: -3deg;
}

p { margin: 0; line-height: 1.25 }
.headline { margin-bottom: 0.3rem; font-size: 1.25rem; text-wrap: balance }
.detail { color: var(--faded-ink); font-size: 0.95rem }

.errands { --likeness: 2.1rem; display: flex; flex: none; flex-direction: column; gap: 0.45rem }
.errand { display: flex; align-items: end; gap: 0.15rem }
.errand .sketch { width: min(4.9rem, 14svh) }
.errand + .errand .sketch { rotate: 2deg }
.pair .headline { font-size: 1.15rem }

@variant compact {
  .request { gap: 0.8rem; min-height: var(--request-height) }
  .sketch { width: 4.5rem }
  .headline { margin: 0; font-size: 1.05rem }
  .detail { font-size: 0.85rem }

  /* Two sketches and a longer headline have about the room that one has, in the lowest windows. */
  .pair { gap: 0.5rem; font-size: clamp(0.8rem, 3.9svh, 0.95rem) }
  .pair p { line-height: 1.17 }
  .pair .headline { font-size: 1em }
  .pair .detail { font-size: 0.87em }
  .errands { --likeness: 1.5rem; flex-direction: row; gap: 0.35em }
  .errand { gap: 0 }
  .errand :global(.likeness) { z-index: 1; margin: 0 -0.55rem -0.4rem 0 }
  .errand .sketch { width: 3.9em }
}

/* The village doesn't move as the headline grows. */
@variant upright {
  .pair { min-height: calc(var(--request-height) + var(--growth-for-two)) }
}

/* The request is in the easel's left margin, where it stays put too. */
@variant sketch-beside {
  .request {
    grid-area: easel / 1 / -1;
    position: sticky;
    top: 0.4rem;
    z-index: 2;
    flex-direction: column;
    align-self: start;
    align-items: start;
    width: 6.5rem;
    height: var(--easel-height);
    padding-top: 0.3rem;
  }

  .sketch { width: 6rem }
  .headline { margin-bottom: 0.4rem }

  .errands { --likeness: 2rem; flex-direction: column; gap: 0.4rem }
  .errand :global(.likeness) { margin: 0 }
  .errand .sketch { width: 4.4rem }
}

/* The village stays put as the words change, so they have room for their longest. That takes more
   lines as well as taller ones as the font grows. So each pixel that the font has over the usual 16
   adds 12 to the room for one traveler's words, and 15 to that for two. */
@variant cramped {
  .request { --font-growth: calc(1rem - 16px); gap: 12px; min-height: calc(82px + 12 * var(--font-growth)) }
  .pair { min-height: calc(100px + 15 * var(--font-growth)) }
  .sketch { width: 76px }
  .errands { --likeness: 26px; flex-direction: column }
  .errand :global(.likeness) { margin: 0 }
  .errand .sketch { width: 64px }
}
