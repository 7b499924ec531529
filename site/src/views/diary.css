.diary { grid-area: diary; margin: 0 -0.4rem; padding: 0; overflow-y: auto; list-style: none }
li { margin: 0 }
.advice { grid-area: diary; margin: 0; color: var(--faded-ink); font-style: italic; line-height: 1.3 }

.entry {
  display: grid;
  grid-template-columns: 2rem 1fr;
  gap: 0 0.6rem;
  width: 100%;
  padding: 0.35rem 0.4rem;
  line-height: 1.25;
}

.gesture { grid-row: span 2; height: 2rem }
.pair { --likeness: 1.35rem; grid-template-columns: 2rem var(--likeness) 1fr; column-gap: 0.4rem }
.pair :global(.likeness) { grid-row: span 2 }
.pair .what { font-size: 0.92rem }
.pair .why { font-size: 0.83rem }
.why { color: var(--faded-ink); font-size: 0.875rem }
.studied { border-radius: var(--radius); background: #fbf9f399 }
