/* Which layout a window gets, and where that puts the village.

   Every condition on the window's size is here. The other style sheets use them by name, as in
   `@variant upright { … }`, which the build turns into plain @media rules. */

/* ---- What the layouts ask of a window ---- */

/* A phone on its side is low, and an upright one is narrow. */
@custom-variant low (@media (max-height: 500px));
@custom-variant high (@media (min-height: 501px));
@custom-variant narrow (@media (max-width: 600px));

/* An upright phone's layout needs 22.5 by 40em, which is 360 by 640 with the usual font. This window
   has the width or the height in pixels, but a larger font leaves it short. */
@custom-variant font-too-large (@media ((360px <= width < 22.5em) or (640px <= height < 40em)));

/* ---- The layouts ----

   desktop              The controls and the story are beside the village.
   stacked              Everything is in one column.
     upright            The village stays in view, and the story scrolls under it.
       sketch-beside    The sketch is beside the village, and not above it.
       cramped          The words stay above the village, and the page scrolls.
   sideways             A phone's controls are beside the village, with the story below them.

   A layout adds to the one that it's indented under. The rules outside any layout are a desktop's.
   A low window from 540 to 640 wide is both stacked and sideways, and sideways wins. */

@custom-variant desktop {
  @variant high { @media (orientation: landscape) and (min-width: 641px) { @slot; } }
}

@custom-variant stacked { @media (orientation: portrait), (max-width: 640px) { @slot; } }

@custom-variant upright { @variant high { @variant portrait { @slot; } } }

/* A phone that's at most twice as high as it's wide has a larger village this way. */
@custom-variant sketch-beside {
  @variant upright {
    @variant narrow { @variant not-font-too-large { @media (min-aspect-ratio: 1 / 2) { @slot; } } }
  }
}

@custom-variant cramped { @variant upright { @variant font-too-large { @slot; } } }

/* 540 pixels hold the controls and a small village. */
@custom-variant sideways { @variant low { @media (min-width: 540px) { @slot; } } }

/* ---- What cuts across the layouts ---- */

/* The title, the sketch and the cards are smaller anywhere but on a desktop. */
@custom-variant compact {
  @variant stacked { @slot; }
  @variant low { @slot; }
}

/* The village is painted on a tall sheet, and not a wide one. */
@custom-variant tall-sheet { @variant narrow { @variant portrait { @slot; } } }

/* The village is drawn so small that its labels need larger type. */
@custom-variant small-village {
  @variant narrow { @slot; }
  @variant low { @slot; }
}

/* A phone has room for the album's name or for its picture, and the narrowest for just the picture.
   With the usual font, 23.4375em is 375 pixels and 26.25em is 420. */
@custom-variant album-name-only (@media (min-width: 23.4375em) and (max-width: 26.25em));

@custom-variant album-picture-only {
  @media (width < 23.4375em) { @slot; }
  @variant sideways { @slot; }
}

/* ---- The measures ---- */

:root {
  /* views/scene.stet reads this. */
  --sheet: wide;

  /* A tall sheet's height over its width, which is 1130 over 700, rounded up. */
  --tall-shape: 1.615;

  /* The height of a tall sheet that fills a phone's width, but for the page's margins. */
  --widest-tall-sheet: 152vw;

  /* The width of a wide sheet, which is 1000 by 830, when it's as high as the window. */
  --highest-wide-sheet: 120dvh;

  /* The height that a stacked page needs for the header, the request, the controls and the gaps. */
  --all-but-village: 21.5rem;

  /* The same, when the request is beside the village and takes no height. */
  --header-and-controls: 16.4rem;

  /* The height of a compact request, and what two sketches' longer headline adds when upright. */
  --request-height: 4.6rem;
  --growth-for-two: 2.25rem;

  /* The look's small buttons are this much taller for a finger, and so is the header. */
  --header-growth: 0rem;
}

@variant tall-sheet { :root { --sheet: tall } }
@media (pointer: coarse) { :root { --header-growth: 0.625rem } }

/* ---- The page in each layout ---- */

.game {
  --controls-width: 22.5rem;

  display: grid;
  grid-template:
    "header easel" auto
    "request easel" auto
    "tray easel" auto
    "diary easel" minmax(7rem, 1fr)
    / var(--controls-width) minmax(0, 1fr);
  gap: 1rem 2rem;

  /* The page is no wider than the village, the controls and the margins can fill. */
  max-width: calc(var(--highest-wide-sheet) + var(--controls-width) + 3.5rem);
  height: 100dvh;
  margin: auto;
  padding: calc(1.25rem - var(--header-growth)) 1.75rem 1.25rem;
  background: none;
}

/* The easel holds the village. It has the window's height, less a margin above and below. */
.easel {
  grid-area: easel;
  position: sticky;
  top: 1.25rem;
  display: grid;
  place-items: center;
  height: calc(100dvh - 2 * 1.25rem);
  container-type: size;
}

/* A line of the story that gets the keyboard's focus is scrolled clear of the window's edge. */
.diary button { scroll-margin-block: 0.3rem }

/* If the controls run past the window's end, the page grows to hold them, or the village couldn't
   stick. The story goes on scrolling in its own box. */
@variant desktop {
  .game { min-height: min-content }
  .diary { contain: size }
}

@variant stacked {
  .game {
    grid-template: "header" "request" "easel" "tray" "diary" / minmax(0, 1fr);
    align-content: start;
    gap: 0.5rem;
    height: auto;
    padding: 0.5rem 0.75rem 1rem;
  }

  /* A low window scrolls, rather than have a village under 28rem high. */
  .easel {
    position: static;
    height: clamp(28rem, 100svh - var(--all-but-village), var(--widest-tall-sheet));
  }
}

/* The village takes the height that the rest leave. A sticky box stays within its grid area, so the
   easel's runs on to the page's end. */
@variant upright {
  .game {
    /* The line that points to the story needs a third of a pixel more under a headline that wraps. */
    --pointer-slack: 0.02rem;
    --request-growth: 0rem;
    --easel-height: min(
      100svh - var(--all-but-village) - var(--pointer-slack) - var(--header-growth) - var(--request-growth),
      var(--widest-tall-sheet)
    );

    grid-template-rows: auto auto var(--easel-height) auto auto;
  }

  .game:has(.errands) { --request-growth: var(--growth-for-two) }

  /* It spreads over the page's margins, to hide the story that passes under it. */
  .easel {
    grid-row-end: -1;
    position: sticky;
    top: 0;
    z-index: 1;
    align-self: start;
    box-sizing: content-box;
    height: var(--easel-height);
    margin: -0.4rem -0.75rem 0;
    padding: 0.4rem 0.75rem 0.2rem;
    background: var(--desk);
  }

  /* The keyboard's focus never lands behind the village. */
  .tray button, .diary, .diary button { scroll-margin-top: calc(var(--easel-height) + 1rem) }
}

/* The request lies over the easel's left margin. The village has the width between that and the
   page's right margin, unless the height runs out first. */
@variant sketch-beside {
  .game {
    --request-margin: 7.75rem;
    --easel-height: min(
      100svh - var(--header-and-controls) - var(--header-growth),
      (100vw - var(--request-margin) - 0.75rem) * var(--tall-shape)
    );

    grid-template: "header" auto "easel" var(--easel-height) "tray" auto "diary" auto / minmax(0, 1fr);
  }

  .easel { padding-left: var(--request-margin) }
}

/* The village leaves two fifths of the window for what scrolls under it. Here and in the views,
   pictures and margins are in pixels, so that they stop growing with the font. */
@variant cramped {
  .game {
    --easel-height: min(60svh, var(--widest-tall-sheet));

    padding-inline: 12px;
  }

  .easel { margin-inline: -12px; padding-inline: 12px }
}

/* Of the header's growth, three fifths come out of the margin above it, and a fifth out of each of
   the two gaps below. */
@variant sideways {
  .game {
    --controls-width: 20.5rem;

    grid-template:
      "header easel" auto
      "request easel" auto
      "tray easel" auto
      "diary easel" 1fr
      / var(--controls-width) minmax(0, 1fr);
    gap: calc(0.4rem - var(--header-growth) * 0.2) 0.75rem;
    max-width: calc(var(--highest-wide-sheet) + var(--controls-width) + 2.5rem);
    height: auto;
    padding: calc(0.5rem - var(--header-growth) * 0.6) 0.75rem 0.5rem;
  }

  .easel { position: sticky; top: 0.5rem; height: calc(100dvh - 2 * 0.5rem) }
}
