@import "stet/look";

@palette { color: #b8371f; gray: warm; buttons: ink }

:root {
  --paper: #fbf9f3;
  --desk: #eee9dd;
  --ink: #1b1a1f;
  --faded-ink: #655e55;
  --rule: #cbc2b0;
  --vermilion: #c63d24;
  --indigo: #46709c;
  --lift: 0 1px 2px #3a2c1426, 0 4px 14px #3a2c1414;
  --radius: 4px;
  --font-size: 16px;
  --font-sans: "Iowan Old Style", "Palatino Linotype", Palatino, Georgia, "Liberation Serif", serif;
  --font-heading: var(--font-sans);

  /* The look's small buttons are this much taller for a finger, and so is the header. */
  --header-growth: 0rem;
  @media (pointer: coarse) { --header-growth: 0.625rem }
}

/* The root's color fills the page past the body's end too. */
html, body { background: var(--desk) }

.game {
  display: grid;
  grid-template:
    "header easel" auto
    "request easel" auto
    "tray easel" auto
    "diary easel" minmax(7rem, 1fr)
    / 22.5rem minmax(0, 1fr);
  gap: 1rem 2rem;
  max-width: calc(120dvh + 26rem);
  height: 100dvh;
  margin: auto;
  padding: calc(1.25rem - var(--header-growth)) 1.75rem 1.25rem;
  background: none;
}

.easel {
  grid-area: easel;
  position: sticky;
  top: 1.25rem;
  display: grid;
  place-items: center;
  height: calc(100dvh - 2.5rem);
  container-type: size;
}

dialog, dialog.light { background: var(--desk) }
dialog > header { display: flex; align-items: center; justify-content: space-between }
dialog h2 { margin: 0; font-size: 1.5rem; font-style: italic; font-weight: 400 }

/* A line of the story that gets the keyboard's focus is scrolled clear of the window's edge. */
.diary button { scroll-margin-block: 0.3rem }

.lone-stroke { display: block; width: 100%; height: 100% }

.landmark { transition: opacity 1.8s }
.landmark path:not(.stroke) { transition: fill 0.9s }

/* Pointing at a gesture shows everything that has its stroke. */
.game:has([data-mimes=arch]:is(:hover, :focus-visible)) .landmark [data-stroke=arch],
.game:has([data-mimes=ripple]:is(:hover, :focus-visible)) .landmark [data-stroke=ripple],
.game:has([data-mimes=line]:is(:hover, :focus-visible)) .landmark [data-stroke=line],
.game:has([data-mimes=ring]:is(:hover, :focus-visible)) .landmark [data-stroke=ring],
.game:has([data-mimes=peak]:is(:hover, :focus-visible)) .landmark [data-stroke=peak],
.game:has([data-mimes=curl]:is(:hover, :focus-visible)) .landmark [data-stroke=curl] {
  @media (hover: hover) { fill: var(--vermilion) }
}

/* A contrast theme replaces the page's colors but not a picture's, so the ink brings its own paper.
   A stroke has a rim of that too, and a painting's unvisited things fade less. */
@media (forced-colors: active) {
  .lone-stroke, .likeness, .meanings { border-radius: var(--radius); background: var(--paper) }
  .stroke { stroke: var(--paper); stroke-width: 7; stroke-linejoin: round; paint-order: stroke }
  .landmark[opacity] { opacity: 0.7 }
}

/* In a low window the controls run past its end. The page grows to hold them, or the village
   couldn't stick, and the story goes on scrolling in its own box. */
@media (orientation: landscape) and (min-width: 641px) and (min-height: 501px) {
  .game { min-height: min-content }
  .diary { contain: size }
}

@media (orientation: portrait), (max-width: 640px) {
  .game {
    grid-template: "header" "request" "easel" "tray" "diary" / minmax(0, 1fr);
    align-content: start;
    gap: 0.5rem;
    height: auto;
    padding: 0.5rem 0.75rem 1rem;
  }

  .easel { position: static; height: clamp(28rem, 100svh - 21.5rem, 152vw) }
}

/* Held upright, the village takes the height that the controls leave, and the story scrolls under
   it. A sticky box stays within its grid area, so the easel's runs on to the page's end. */
@media (orientation: portrait) and (min-height: 501px) {
  .game {
    --easel-height: min(100svh - 21.52rem - var(--header-growth) - var(--request-growth, 0rem), 152vw);
    grid-template-rows: auto auto var(--easel-height) auto auto;
  }

  /* Two sketches come with a longer headline. */
  .game:has(.errands) { --request-growth: 2.25rem }

  .easel {
    grid-row-end: -1;
    position: sticky;
    top: 0;
    z-index: 1;
    align-self: start;
    box-sizing: content-box;
    height: var(--easel-height);
    margin: -0.4rem -0.75rem 0;
    padding: 0.4rem 0.75rem 0.2rem;
    background: var(--desk);
  }

  /* The keyboard's focus never lands behind the village. */
  .tray button, .diary, .diary button { scroll-margin-top: calc(var(--easel-height) + 1rem) }
}

/* On a shorter phone, the village is larger with the sketch beside it. See views/sketch.css too. */
@media (orientation: portrait) and (min-height: 501px) and (max-width: 600px) and (min-aspect-ratio: 1 / 2) and
  (not ((360px <= width < 22.5em) or (640px <= height < 40em))) {
  .game {
    --easel-height: min(100svh - 16.4rem - var(--header-growth), (100vw - 8.5rem) * 1.615);
    grid-template: "header" auto "easel" var(--easel-height) "tray" auto "diary" auto / minmax(0, 1fr);
  }

  .easel { padding-left: 7.75rem }
}

/* The layouts above need 22.5 by 40em, which is 360 by 640 with the usual font. If a larger font
   leaves less than that, the window is cramped: the words stay above the village, the pictures and
   margins stop growing, and the page scrolls. Three of the views' styles have this test too. */
@media (orientation: portrait) and (min-height: 501px) and
  ((360px <= width < 22.5em) or (640px <= height < 40em)) {
  .game {
    --easel-height: min(60svh, 152vw);
    padding-inline: 12px;
  }

  .easel { margin-inline: -12px; padding-inline: 12px }
}

/* A phone held sideways has a phone's controls beside the village, and the story below them.
   The header's growth comes out of the margin above it and the two gaps below. */
@media (max-height: 500px) and (min-width: 540px) {
  .game {
    grid-template:
      "header easel" auto
      "request easel" auto
      "tray easel" auto
      "diary easel" 1fr
      / 20.5rem minmax(0, 1fr);
    gap: calc(0.4rem - var(--header-growth) * 0.2) 0.75rem;
    max-width: calc(120dvh + 23rem);
    height: auto;
    padding: calc(0.5rem - var(--header-growth) * 0.6) 0.75rem 0.5rem;
  }

  .easel { position: sticky; top: 0.5rem; height: calc(100dvh - 1rem) }
}
