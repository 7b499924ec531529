# Reviews

## 2027-01-08, after "One fewer" (2eed8fe)

One bug was found. The built page was played in Chromium, and no real phone was tried.

### Bug: a refused save goes unreported after a hint or a wrong turn, and the work is lost

Input: open `?village=12` with nothing saved, and send arch. Fill the browser's storage from the
console, and reload:

    { let s = "x".repeat(1 << 22), i = 0
      while (s) try { localStorage.setItem("f" + i++, s) } catch { s = s.slice(0, s.length >> 1) } }

Press Hint five times, and reload again.

The right answer: the line under the headline says that the work isn't being saved. README.md says
of unfinished work, "If the browser refuses it, the line under the headline says so."

What it did: the last four saves were refused, and nothing on the page said so. The line read "A
passing neighbor shows you how to begin…", and then "…the whole way." After the reload, the row of
five was back to one gesture, and four hints were forgotten.

A wrong turn does the same. With nothing saved, open village 12, add arch, fill the storage, and
send it. The try is refused, but the line reads "Change your directions to call them back…". After
a reload the try is gone, and so are Hint and "One fewer".

### For the owner to decide

Each of these was seen, and none breaks a rule in README.md.

- One press in an older tab wipes out the other's progress. Open village 12 in two tabs. In the
  first, send arch and press "One fewer" and Hint. In the second, add a ripple. Reload the first:
  its try, its hint and its crossed-out ring are gone, with no warning.
- "One fewer" can cross out a card that a hint has just given. In village 3, send arch, and take two
  hints (line, arch). Change the row to ring, and press "One fewer". The line goes, and the next
  hint gives away the whole of the other way.
- If the album's text is cut short, every painting in it vanishes with no message, and the next
  painting starts a new album. The old text is kept under `album.unread`, but the page has no way
  to get it back.
- An album entry whose rows don't arrive counts as done, so an address with no village skips it.
- A reload during a repainting drops its row, tries and crossed-out cards, with no warning.
- A double press on "On to the next village" sends off any row that was left in that village.
- A label can lie over a traveler. By their boxes, that's so in 826 of the 149,426 diagrams of the
  traveler's choice that rows can reach in the puzzles for two, counting both sheets.

### Tried, and found right

- The ticket's seven cases, and a held Enter on "One fewer".
- About 1,500 random rows, hints, crossings, reloads and walks, in 167 plays of random puzzles for
  one and for two. A separate model, which read each village off the screen, agreed on who arrives,
  what a hint keeps, and that crossing out leaves a way open and the row in order.
- 45 random puzzles in twelve windows from 360 by 640 up, when lost, crossed out and arrived. No
  control or headline was out of view, and no label or inscription was off the sheet.
- In all those 149,426 diagrams, labels are on the sheet, apart, and nearest to their own things.
- Dragging a gesture while it's crossed out, hinted away or sent, or while the village changes.
- Odd addresses, blocked storage, a painting that can't be saved, a puzzle that another tab has
  painted, and a saved SVG opened by itself.
- An album of 1,998 entries, one of them with 2,000 tries. It opens in under half a second.

## 2027-01-08, a second look at the same code (f5c4422)

Three more bugs were found, worst first, and the one above is still open. This review tried the
browser's history, touch screens, display settings, and every puzzle in the built page. It used
Chromium, with touch and display settings emulated, and no real phone.

### Bug: Back shows a puzzle without its latest work, and the next press erases that work

Input, all in one tab, with nothing saved:

1. Open `?village=12`. Then put `?village=13` in the address bar, so that the page loads again.
2. Press "Previous village". Send arch, press "One fewer", and press Hint twice.
3. Press the browser's Back button twice, which leads to `?village=12`.
4. Add a ripple, and reload.

The right answer: after step 3, the row is line, line, the ring is crossed out, and Hint is offered.
README.md says that a puzzle "keeps its row, its tries, its crossed-out cards and how far its hints
have gone, through leaving and reloading". Its one exception is for two tabs.

What it did: step 3 showed a fresh sheet, though the work was still saved. Step 4 replaced that work
with a row of one ripple. The try, both hints and the crossing were gone for good, with no warning.

If step 2 paints the village instead (line, line, arch, ripple, ripple), step 3 shows a fresh sheet
too, though "A puzzle that has a painting opens on it". The painting is back after a reload.

### Bug: in a dark high-contrast theme, the gestures are black on black

Input: open `?village=12` with a dark contrast theme, as Windows has. In Chromium's developer tools,
emulate `forced-colors: active` and `prefers-color-scheme: dark`.

The right answer: each card shows its stroke. A card has no words, so that's the only way to tell
the gestures apart by eye.

What it did: the strokes in the hand, the row and the story stayed #1b1a1f, on a ground that had
turned #000000. That's a contrast of 1.2 to 1, and the cards look blank. The village and the sketch
were fine.

### Bug: on a touch screen, the line that points to the story is cut off

Input: open `?village=30` at 390 by 664 as a touch device (`pointer: coarse`), and send arch.

The right answer: "The story of the walk is below" is in the window, as it is with a mouse.
README.md has that line among its rules for phones, and app.tests expects it to be in view.

What it did: 8 of the line's 22 pixels were below the window's edge, which cut through its letters.
It was the same at 360 by 740, 390 by 844, 412 by 915 and 768 by 1024, for one traveler and for two.
Held sideways at 568 by 320, "Start over", Hint and "One fewer" ran 5 pixels off the window. With a
mouse, all of those sizes fit.

### For the owner to decide

- Larger text spoils a phone's layout. With the browser's font size at 20 pixels, the page is 436
  wide in a window of 390 by 664. At 24, in village 12, the headline or the line under it lies over
  the first three cards, and takes their presses.
- The warning that work isn't being saved outlasts its cause. After one refused save, it's still
  shown in the next village once there's room again.
- A finger that rests on a gesture to lift it, and lets go without moving, takes it back.
- The letter keys do nothing on a keyboard with another alphabet, such as Russian.

### Tried, and found right

- All 1,998 puzzles in the built page, on both sheets, each opened on a painting with three wrong
  tries. Where there are two ways, each sheet had one. Their landmarks, hands and goals were those
  of the native code. None panicked or took a second to open, and no inscription left the sheet.
- Each of those paintings' 29,540 story lines, the friend's too, against a separate model: the pick,
  the paces, what the trees hid, and the diagram's labels, which were apart and by their own things.
- Back and Forward in the middle of a walk, thirty quick presses on "Next village", and the site
  served from a subfolder.
- By touch: moving a gesture by its card or its handle, studying the story, turning the phone, the
  album, the help, and saving a tall painting for two. In twelve upright windows from 360 by 640 up,
  the buttons stayed in view with long headlines. At 375 by 553, every card could still be pressed.
- A painting that the browser refused is saved with the next one, once there's room. An album that
  lists a village twice still opens.
- A browser that darkens pages by itself, and Caps Lock.
