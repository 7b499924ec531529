header { grid-area: header; border-bottom: 1px solid var(--rule) }
h1 { margin: 0; font-size: 2rem; font-style: italic; font-weight: 400 }
nav { display: flex; align-items: center; gap: 0; margin: 0.2rem -0.4rem }
.album { margin-left: auto }
.worded { padding-inline: 0.4rem }
.party { flex: none; margin-left: 0.1rem; padding: 0; border: 1px solid var(--rule) }
.party button { width: 1.9rem; min-height: 0; height: 1.5rem; color: var(--faded-ink) }
.party button[aria-pressed=true] { background: var(--ink); color: var(--paper) }
.place { padding: 0 0.2rem; white-space: nowrap }

@variant compact {
  h1 { font-size: 1.2rem }
  nav { margin-block: 0 }
}

@variant album-name-only {
  .album :global(svg) { display: none }
}

@variant album-picture-only {
  .album { padding-inline: 0.25rem }
  .album span { position: absolute; width: 1px; height: 1px; overflow: hidden; clip-path: inset(50%) }
}

@variant cramped {
  nav { flex-wrap: wrap; justify-content: end; margin-inline: -6px }
  .party { margin-right: auto }
}
