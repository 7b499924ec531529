.request { grid-area: request; display: flex; align-items: center; gap: 1.1rem }

.sketch {
  flex: none;
  width: 8.5rem;
  background: var(--paper);
  box-shadow: var(--lift);
  rotate: -3deg;
}

p { margin: 0; line-height: 1.25 }
.headline { margin-bottom: 0.3rem; font-size: 1.25rem; text-wrap: balance }
.detail { color: var(--faded-ink); font-size: 0.95rem }

@media (orientation: portrait), (max-width: 640px), (max-height: 500px) {
  .request { gap: 0.8rem; min-height: 4.6rem }
  .sketch { width: 4.5rem }
  .headline { margin: 0; font-size: 1.05rem }
  .detail { font-size: 0.85rem }
}

/* A shorter upright phone has the request in the easel's left margin, where it stays put too. */
@media (orientation: portrait) and (min-height: 501px) and (max-width: 600px) and (min-aspect-ratio: 1 / 2) {
  .request {
    grid-area: easel / 1 / -1;
    position: sticky;
    top: 0.4rem;
    z-index: 2;
    flex-direction: column;
    align-self: start;
    align-items: start;
    width: 6.5rem;
    height: var(--easel-height);
    padding-top: 0.3rem;
  }

  .sketch { width: 6rem }
  .headline { margin-bottom: 0.4rem }
}
