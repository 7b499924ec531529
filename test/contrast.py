#!/usr/bin/env python3
"""Checks how far strokes stand out from their ground, in photographs of dark and light contrast
themes.
"""
import sys

from visitor import open_tab

LEAST = 4.5
STROKES = ".stroke:not(.spent *, .crossed-out *)"

# Those in the story are a pixel or two across, so they only have to show.
PRINTS = ".likeness > path"

# For each shape, this compares the middling pixel inside it with the middling one just outside.
METER = """async (selector, png) => {
  const bytes = Uint8Array.from(atob(png), it => it.charCodeAt(0))
  const picture = await createImageBitmap(new Blob([bytes]))
  const pen = new OffscreenCanvas(picture.width, picture.height).getContext("2d")
  pen.drawImage(picture, 0, 0)
  const { data } = pen.getImageData(0, 0, picture.width, picture.height)
  const linear = byte => byte <= 10 ? byte / 3294.6 : ((byte / 255 + 0.055) / 1.055) ** 2.4
  const middle = values => values.sort((a, b) => a - b)[values.length >> 1] + 0.05

  return [...document.querySelectorAll(selector)].map(shape => {
    const box = shape.getBBox(), matrix = shape.getScreenCTM(), inside = [], outside = []
    const has = (x, y) => shape.isPointInFill(new DOMPoint(x, y))

    // The ground reaches a few pixels out, however small the shape is drawn.
    const gap = Math.max(4, 2 / Math.hypot(matrix.a, matrix.b))
    for (let x = box.x - gap; x < box.x + box.width + gap; x += 1.5) {
      for (let y = box.y - gap; y < box.y + box.height + gap; y += 1.5) {
        const group = has(x, y)
          ? inside
          : (has(x - gap, y) || has(x + gap, y) || has(x, y - gap) || has(x, y + gap)) && outside
        if (!group) continue
        const shown = new DOMPoint(x, y).matrixTransform(matrix)
        const [column, row] = [shown.x, shown.y].map(it => Math.floor(it * devicePixelRatio))
        const at = 4 * (row * picture.width + column)
        const [red, green, blue] = [...data.slice(at, at + 3)].map(linear)
        group.push(0.2126 * red + 0.7152 * green + 0.0722 * blue)
      }
    }
    const ratio = middle(inside) / middle(outside)
    const owner = shape.closest("[aria-label]")?.ariaLabel ?? shape.parentNode.classList.value
    return [`the ${shape.dataset.stroke ?? "mark"} in "${owner}"`, Math.max(ratio, 1 / ratio)]
  })
}"""


def contrasts(tab, selector):
    tab.finish_animations()
    png = tab.call("Page.captureScreenshot")["data"]
    found = tab.ask(f"({METER})({selector!r}, {png!r})")
    assert found, f"there's no {selector}"
    return found


def faint(tab, selector, least=LEAST):
    for name, ratio in contrasts(tab, selector):
        if not ratio >= least:
            yield f"{name} is at {ratio:.1f} to 1"


def faults_in_cards(tab):
    tab.visit("village=12")
    tab.send("arch", "tall line")
    shown = ":is(.hand .tile[aria-disabled=false], .slots, .diary) .stroke"
    assert len(tab.each(shown)) == 8
    yield from faint(tab, shown)

    # The arch is spent, the first ripple is free and the ring is crossed out.
    tab.press("One fewer")
    (_, spent), (_, free), *_, (_, crossed_out) = contrasts(tab, ".hand .stroke")
    if not all(1.5 < it < free / 2 for it in (spent, crossed_out)):
        yield f"a card is at {free:.1f} if free, {spent:.1f} if spent, {crossed_out:.1f} if crossed"
    assert tab.each(".cross", "it.closest('button').dataset.mimes") == ["ring"]
    yield from faint(tab, ".cross path", 3)


def faults_anywhere(tab):
    """Takes whatever strokes there are, after a wrong turn, in a painting and in each dialog."""
    tab.visit("village=3&travelers=2")
    tab.send("arch")
    yield from faint(tab, STROKES)
    yield from faint(tab, PRINTS, 2)
    tab.send("arch", "tall line")
    assert tab.each(".inscription")
    yield from faint(tab, STROKES)
    tab.press("How to play")
    yield from faint(tab, f"dialog {STROKES}")
    yield from faint(tab, f"dialog {PRINTS}", 2)
    tab.press("Close")
    tab.press("Album")

    # An inscription's strokes are under a pixel wide here, and were measured in the painting.
    yield from faint(tab, f"dialog .landmark {STROKES}")


faults = []
for scheme in ("dark", "light"):
    with open_tab() as tab:
        tab.resize(960, 900, pixel_ratio=2)
        tab.call("Emulation.setEmulatedMedia", features=[
            {"name": "forced-colors", "value": "active"},
            {"name": "prefers-color-scheme", "value": scheme},
        ])
        faults += [f"{scheme}: {it}" for it in [*faults_in_cards(tab), *faults_anywhere(tab)]]
sys.exit("\n".join(faults) or None)
