#!/usr/bin/env python3
"""Checks that strokes show in dark ink, and groves in leaf, in a photograph of the built page.

That covers what no attribute tells, such as a style that fades a stroke or something on top of it.
"""
import sys

from camera import photograph, pixels

# Between them, these villages have all of the things.
VILLAGES = [5, 8, 19]
THINGS = 24

# Brightness runs from 0 to 255. The paper's is about 250, and a drawing's thin gray lines' is 115.
PALEST = {"stroke": 100, "grove": 200}

# Once every frame is drawn, this posts the pixels inside each stroke, and each grove's middle.
SURVEYOR = """<script>
function pixelsOf(shape, frame, isInside) {
  const found = [], matrix = shape.getScreenCTM()
  for (let x = -50; x <= 50; x += 2) for (let y = -50; y <= 50; y += 2) {
    const point = new DOMPoint(x, y), shown = point.matrixTransform(matrix)
    if (isInside(point)) found.push([shown.x, shown.y + frame.offsetTop].map(Math.floor))
  }
  return found
}

function shapesIn(frame) {
  const all = selector => [...frame.contentDocument.querySelectorAll(selector)]
  const strokes = all(".stroke").map(stroke => ({
    kind: "stroke",
    name: `the ${stroke.dataset.stroke} in "${stroke.closest("[aria-label]").ariaLabel}"`,
    thing: stroke.closest(".landmark")?.dataset.thing,
    pixels: pixelsOf(stroke, frame, point => stroke.isPointInFill(point)),
  }))
  const groves = all(".grove").map(grove => ({
    kind: "grove",
    name: "a grove",
    pixels: pixelsOf(grove, frame, point => Math.hypot(point.x, point.y) < 40),
  }))
  return [...strokes, ...groves]
}

const timer = setInterval(() => {
  const frames = [...document.querySelectorAll("iframe")]
  if (!frames.every(frame => frame.contentDocument.querySelector(".landmark"))) return
  clearInterval(timer)
  fetch("/shapes", { method: "POST", body: JSON.stringify(frames.flatMap(shapesIn)) })
}, 200)
</script>"""


def faults_in(width, height, scheme):
    frames = "".join(
        f"<iframe src='/?village={village}' width={width} height={height}"
        f" style='display: block; border: 0; color-scheme: {scheme}'></iframe>"
        for village in VILLAGES
    )
    png, shapes = photograph(
        f"<!doctype html><body style='margin: 0'>{frames}{SURVEYOR}", width, height * len(VILLAGES)
    )
    brightness = [bytes(sum(pixel) // 3 for pixel in row) for row in pixels(png, width)]
    window = f"at {width} by {height}, {scheme},"
    things = {shape["thing"] for shape in shapes if "thing" in shape}
    kinds = {shape["kind"] for shape in shapes}
    if len(things) != THINGS or kinds != set(PALEST):
        yield f"{window} only these were drawn: {sorted(things | kinds)}"
    for shape in shapes:
        mean = sum(brightness[y][x] for x, y in shape["pixels"]) // len(shape["pixels"])
        if mean > PALEST[shape["kind"]]:
            yield f"{window} {shape['name']} has a brightness of {mean}"


sys.exit("\n".join([*faults_in(1024, 600, "light"), *faults_in(390, 800, "dark")]) or None)
