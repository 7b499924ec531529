header { grid-area: header; border-bottom: 1px solid var(--rule) }
h1 { margin: 0; font-size: 2rem; font-style: italic; font-weight: 400 }
nav { display: flex; align-items: center; gap: 0; margin: 0.2rem -0.4rem }
.album { margin-left: auto }
.place { padding: 0 0.2rem; white-space: nowrap }

@media (orientation: portrait), (max-width: 640px), (max-height: 500px) {
  h1 { font-size: 1.2rem }
  nav { margin-block: 0 }
}
