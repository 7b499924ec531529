#!/usr/bin/env python3
"""Checks that the built page's background is one color, down to its very end.

It stacks a frame for each window, scrolls each to its end, and reads down their left edge.
"""
import sys

from camera import photograph, pixels

DESK = "eee9dd"
WINDOWS = [
    (width, height, scheme)
    for width in (390, 844, 1280)
    for height in (240, 390, 560, 800)
    for scheme in ("light", "dark")
]

# A frame stays hidden until its game is drawn, so a page that doesn't load can't pass.
# Shadows are turned off, since the sketch's reaches the edge of a phone.
FRAMES = "<!doctype html><body style='margin: 0'>" + "".join(
    f"<iframe src='/?village=500' width={width} height={height}"
    f" style='display: block; border: 0; opacity: 0; color-scheme: {scheme}'></iframe>"
    for width, height, scheme in WINDOWS
) + """<script>
setInterval(() => {
  for (const frame of document.querySelectorAll("iframe")) {
    if (!frame.contentDocument.querySelector(".game")) continue
    frame.contentDocument.body.style.setProperty("--lift", "none")
    frame.contentWindow.scrollTo(0, 99999)
    frame.style.opacity = 1
  }
}, 200)
</script>"""

png, _ = photograph(
    FRAMES,
    max(width for width, _, _ in WINDOWS),
    sum(height for _, height, _ in WINDOWS),
)
edge = (row[0].hex() for row in pixels(png, 1))
faults = []
for width, height, scheme in WINDOWS:
    colors = {next(edge) for _ in range(height)}
    if colors != {DESK}:
        faults.append(f"at {width} by {height}, {scheme}, the background has {sorted(colors)}")
sys.exit("\n".join(faults) or None)
