.gallery:has(.picture) { width: min(64rem, 94vw); max-width: none }
.pictures { display: grid; grid-template-columns: repeat(auto-fill, minmax(min(16rem, 100%), 1fr)); gap: 1.25rem }
.picture { display: grid; grid-template-columns: 1fr; align-content: start; gap: 0.4rem; font-style: italic; text-align: center }
.picture svg { width: 100%; height: auto; margin: 0; box-shadow: var(--lift) }
footer { display: flex; align-items: center; justify-content: center; gap: 1rem }
