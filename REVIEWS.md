# Reviews

## 2027-01-08, after "One fewer" (2eed8fe)

One bug was found. The built page was played in Chromium, and no real phone was tried.

### Bug: a refused save goes unreported after a hint or a wrong turn, and the work is lost

Input: open `?village=12` with nothing saved, and send arch. Fill the browser's storage from the
console, and reload:

    { let s = "x".repeat(1 << 22), i = 0
      while (s) try { localStorage.setItem("f" + i++, s) } catch { s = s.slice(0, s.length >> 1) } }

Press Hint five times, and reload again.

The right answer: the line under the headline says that the work isn't being saved. README.md says
of unfinished work, "If the browser refuses it, the line under the headline says so."

What it did: the last four saves were refused, and nothing on the page said so. The line read "A
passing neighbor shows you how to begin…", and then "…the whole way." After the reload, the row of
five was back to one gesture, and four hints were forgotten.

A wrong turn does the same. With nothing saved, open village 12, add arch, fill the storage, and
send it. The try is refused, but the line reads "Change your directions to call them back…". After
a reload the try is gone, and so are Hint and "One fewer".

### For the owner to decide

Each of these was seen, and none breaks a rule in README.md.

- One press in an older tab wipes out the other's progress. Open village 12 in two tabs. In the
  first, send arch and press "One fewer" and Hint. In the second, add a ripple. Reload the first:
  its try, its hint and its crossed-out ring are gone, with no warning.
- "One fewer" can cross out a card that a hint has just given. In village 3, send arch, and take two
  hints (line, arch). Change the row to ring, and press "One fewer". The line goes, and the next
  hint gives away the whole of the other way.
- If the album's text is cut short, every painting in it vanishes with no message, and the next
  painting starts a new album. The old text is kept under `album.unread`, but the page has no way
  to get it back.
- An album entry whose rows don't arrive counts as done, so an address with no village skips it.
- A reload during a repainting drops its row, tries and crossed-out cards, with no warning.
- A double press on "On to the next village" sends off any row that was left in that village.
- A label can lie over a traveler. By their boxes, that's so in 826 of the 149,426 diagrams of the
  traveler's choice that rows can reach in the puzzles for two, counting both sheets.

### Tried, and found right

- The ticket's seven cases, and a held Enter on "One fewer".
- About 1,500 random rows, hints, crossings, reloads and walks, in 167 plays of random puzzles for
  one and for two. A separate model, which read each village off the screen, agreed on who arrives,
  what a hint keeps, and that crossing out leaves a way open and the row in order.
- 45 random puzzles in twelve windows from 360 by 640 up, when lost, crossed out and arrived. No
  control or headline was out of view, and no label or inscription was off the sheet.
- In all those 149,426 diagrams, labels are on the sheet, apart, and nearest to their own things.
- Dragging a gesture while it's crossed out, hinted away or sent, or while the village changes.
- Odd addresses, blocked storage, a painting that can't be saved, a puzzle that another tab has
  painted, and a saved SVG opened by itself.
- An album of 1,998 entries, one of them with 2,000 tries. It opens in under half a second.
