.tray { --tile: 3.3rem; --between: 0.5rem; grid-area: tray; display: grid; gap: 0.8rem }

h2 {
  margin: 0 0 0.35rem;
  color: var(--faded-ink);
  font-size: 0.75rem;
  font-weight: 400;
  letter-spacing: 0.12em;
  text-transform: uppercase;
}

h2 small { margin-left: 0.5em; font-size: 0.85rem; letter-spacing: 0; text-transform: none }

.tiles { display: flex; gap: var(--between) }
.tile, .slot { flex: none; width: var(--tile); height: var(--tile); border-radius: var(--radius) }

.tile { padding: 0.3rem; background: var(--paper); box-shadow: var(--lift); transition: 0.15s }
.hand .tile:hover { translate: 0 -2px }
.hand .tile[aria-disabled=true] { background: none; box-shadow: none; opacity: 0.18; translate: none }

/* A card that's in use fades altogether, and one that's crossed out fades under its cross. */
.hand .tile.crossed-out[aria-disabled=true] { position: relative; opacity: 1 }
.crossed-out :global(.lone-stroke) { opacity: 0.4 }
.cross { position: absolute; inset: 0; width: 100%; height: 100% }

/* In a contrast theme, only those two are faint, and the one in use has a broken edge. */
@media (forced-colors: active) {
  .hand .tile[aria-disabled=true] { opacity: 0.75 }
  .hand .tile.spent { border-style: dashed }
  .crossed-out :global(.lone-stroke) { opacity: 1 }
  .spent :global(.lone-stroke) { opacity: 0.4 }
  .crossed-out :global(.stroke) { opacity: 0.4 }
  .cross :global(path) { fill-opacity: 1 }
}

.slots { display: grid }
.slots > :global(*) { grid-area: 1 / 1 }
.slot { display: grid; place-items: center; border: 1px dashed #a79c86; color: var(--faded-ink) }

/* The sortable row lies over the empty slots, with each handle as a tab under its tile. */
.slots { min-height: calc(var(--tile) + 1.3rem) }
.slots :global(ul) { display: flex; flex-wrap: nowrap; gap: var(--between); margin: 0; padding: 0 }

.slots :global(li) {
  display: flex;
  flex: none;
  flex-direction: column-reverse;
  gap: 0;
  padding: 0;
  border: 0;
  background: none;
}

.slots :global(li button:not(.tile)) { align-self: center; margin: -0.4rem 0; rotate: 90deg; opacity: 0.6 }
.slots .tile { opacity: 1 }
.filled, .locked :global(li button:not(.tile)) { visibility: hidden }
.locked { pointer-events: none }

.actions { display: flex; gap: 0.5rem }
.actions button { min-height: 2.75rem; font-size: 1rem }
.actions .primary { flex: 1; font-size: 1.1rem }
.actions button:not(.primary) { flex: none; background: var(--paper); box-shadow: var(--lift) }
.actions .gone { visibility: hidden; transition: none }

@variant compact {
  .tray { --tile: min(2.9rem, 13.4vw); --between: 0.4rem; gap: 0.45rem }
  .hand, .directions { justify-self: center }

  /* There's no room for the headings, but screen readers still get them. */
  h2 { position: absolute; width: 1px; height: 1px; overflow: hidden; clip-path: inset(50%) }
}

.to-story { display: none }

/* Held upright, the story is out of sight until the page is scrolled. The controls close up to
   make room for a line that says so. */
@variant upright {
  .tray { gap: 0.25rem }

  .to-story {
    display: flex;
    align-items: center;
    justify-content: center;
    gap: 0.3rem;
    height: 1.35rem;
    margin: -0.22rem 0 -0.4rem;
    font-size: 0.95rem;
    font-style: italic;
  }

  .untold { visibility: hidden }
}

@variant cramped {
  .tray { --between: 6px; grid-template-columns: minmax(0, 1fr) }
  .tile { padding: 5px }
  .actions { gap: 6px }
  .actions button { min-width: 44px; padding-inline: 8px }
  .actions .primary { line-height: 1.1; white-space: normal }
  .to-story { height: auto; white-space: normal }
}
