@import "stet/look";

/* This turns on @custom-variant, by which layouts.css names the layouts. Import no more of Tailwind,
   whose class `hidden` would hide a diagram's labels. */
@import "tailwindcss/theme" layer(theme);
@import "./layouts.css";

@palette { color: #b8371f; gray: warm; buttons: ink }

:root {
  --paper: #fbf9f3;
  --desk: #eee9dd;
  --ink: #1b1a1f;
  --faded-ink: #655e55;
  --rule: #cbc2b0;
  --vermilion: #c63d24;
  --indigo: #46709c;
  --lift: 0 1px 2px #3a2c1426, 0 4px 14px #3a2c1414;
  --radius: 4px;
  --font-size: 16px;
  --font-sans: "Iowan Old Style", "Palatino Linotype", Palatino, Georgia, "Liberation Serif", serif;
  --font-heading: var(--font-sans);
}

/* The root's color fills the page past the body's end too. */
html, body { background: var(--desk) }

dialog, dialog.light { background: var(--desk) }
dialog > header { display: flex; align-items: center; justify-content: space-between }
dialog h2 { margin: 0; font-size: 1.5rem; font-style: italic; font-weight: 400 }

.lone-stroke { display: block; width: 100%; height: 100% }

.landmark { transition: opacity 1.8s }
.landmark path:not(.stroke) { transition: fill 0.9s }

/* Pointing at a gesture shows everything that has its stroke. */
.game:has([data-mimes=arch]:is(:hover, :focus-visible)) .landmark [data-stroke=arch],
.game:has([data-mimes=ripple]:is(:hover, :focus-visible)) .landmark [data-stroke=ripple],
.game:has([data-mimes=line]:is(:hover, :focus-visible)) .landmark [data-stroke=line],
.game:has([data-mimes=ring]:is(:hover, :focus-visible)) .landmark [data-stroke=ring],
.game:has([data-mimes=peak]:is(:hover, :focus-visible)) .landmark [data-stroke=peak],
.game:has([data-mimes=curl]:is(:hover, :focus-visible)) .landmark [data-stroke=curl] {
  @media (hover: hover) { fill: var(--vermilion) }
}

/* A contrast theme replaces the page's colors but not a picture's, so the ink brings its own paper.
   A stroke has a rim of that too, and a painting's unvisited things fade less. */
@media (forced-colors: active) {
  .lone-stroke, .likeness, .meanings { border-radius: var(--radius); background: var(--paper) }
  .stroke { stroke: var(--paper); stroke-width: 7; stroke-linejoin: round; paint-order: stroke }
  .landmark[opacity] { opacity: 0.7 }
}
