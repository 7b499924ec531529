#!/usr/bin/env python3
"""Checks that every stroke really shows in dark ink, in a photograph of the built page.

That covers what no attribute tells, such as a style that fades a stroke or something on top of it.
"""
import sys

from camera import photograph, pixels

# Between them, these villages have all of the things.
VILLAGES = [5, 8, 19]
THINGS = 24

# Brightness runs from 0 to 255. The paper's is about 250, and a drawing's thin gray lines' is 115.
PALEST_STROKE = 100

# Once every frame is drawn, this posts the pixels that lie inside each stroke's outline.
SURVEYOR = """<script>
function pixelsInside(stroke, frame) {
  const found = [], matrix = stroke.getScreenCTM()
  for (let x = -50; x <= 50; x += 2) for (let y = -50; y <= 50; y += 2) {
    const point = new DOMPoint(x, y), shown = point.matrixTransform(matrix)
    if (stroke.isPointInFill(point)) found.push([shown.x, shown.y + frame.offsetTop].map(Math.floor))
  }
  return found
}

const timer = setInterval(() => {
  const frames = [...document.querySelectorAll("iframe")]
  if (!frames.every(frame => frame.contentDocument.querySelector(".landmark"))) return
  clearInterval(timer)
  const strokes = frames.flatMap(frame =>
    [...frame.contentDocument.querySelectorAll(".stroke")].map(stroke => ({
      name: `${stroke.dataset.stroke} in "${stroke.closest("[aria-label]").ariaLabel}"`,
      thing: stroke.closest(".landmark")?.dataset.thing,
      pixels: pixelsInside(stroke, frame),
    })))
  fetch("/strokes", { method: "POST", body: JSON.stringify(strokes) })
}, 200)
</script>"""


def faults_in(width, height, scheme):
    frames = "".join(
        f"<iframe src='/?village={village}' width={width} height={height}"
        f" style='display: block; border: 0; color-scheme: {scheme}'></iframe>"
        for village in VILLAGES
    )
    png, strokes = photograph(
        f"<!doctype html><body style='margin: 0'>{frames}{SURVEYOR}", width, height * len(VILLAGES)
    )
    brightness = [bytes(sum(pixel) // 3 for pixel in row) for row in pixels(png, width)]
    window = f"at {width} by {height}, {scheme},"
    things = {stroke["thing"] for stroke in strokes if "thing" in stroke}
    if len(things) != THINGS:
        yield f"{window} only these were drawn: {sorted(things)}"
    for stroke in strokes:
        mean = sum(brightness[y][x] for x, y in stroke["pixels"]) // len(stroke["pixels"])
        if mean > PALEST_STROKE:
            yield f"{window} the {stroke['name']} has a brightness of {mean}"


sys.exit("\n".join([*faults_in(1024, 600, "light"), *faults_in(390, 800, "dark")]) or None)
