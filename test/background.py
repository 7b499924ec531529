#!/usr/bin/env python3
"""Checks that the built page's background is one color, down to its very end.

A page test can only read a canvas's pixels, so this takes a picture in Chromium. It stacks a frame
for each window, scrolls each to its end, and reads down their left edge.
"""
import http.server
import os
import shutil
import struct
import subprocess
import sys
import tempfile
import threading
import zlib

DESK = "eee9dd"
WINDOWS = [
    (width, height, scheme)
    for width in (390, 844, 1280)
    for height in (240, 390, 560, 800)
    for scheme in ("light", "dark")
]

# A frame stays hidden until its game is drawn, so a page that doesn't load can't pass.
# Shadows are turned off, since the sketch's reaches the edge of a phone.
FRAMES = "<!doctype html><body style='margin: 0'>" + "".join(
    f"<iframe src='/?village=500' width={width} height={height}"
    f" style='display: block; border: 0; opacity: 0; color-scheme: {scheme}'></iframe>"
    for width, height, scheme in WINDOWS
) + """<script>
setInterval(() => {
  for (const frame of document.querySelectorAll("iframe")) {
    if (!frame.contentDocument.querySelector(".game")) continue
    frame.contentDocument.body.style.setProperty("--lift", "none")
    frame.contentWindow.scrollTo(0, 99999)
    frame.style.opacity = 1
  }
}, 200)
</script>"""


class Site(http.server.SimpleHTTPRequestHandler):
    def __init__(self, *args):
        super().__init__(*args, directory=os.environ["SITE"])

    def do_GET(self):
        if self.path != "/frames":
            return super().do_GET()
        self.send_response(200)
        self.send_header("content-type", "text/html")
        self.end_headers()
        self.wfile.write(FRAMES.encode())

    def log_message(self, *args):
        pass


def take_picture(address, width, height):
    chromium = os.environ.get("CHROME") or os.environ.get("CHROME_PATH") or shutil.which("chromium")
    with tempfile.TemporaryDirectory(ignore_cleanup_errors=True) as folder:
        subprocess.run(
            [chromium, "--headless", "--no-sandbox", "--disable-background-networking",
             f"--user-data-dir={folder}", f"--window-size={width},{height}",
             "--virtual-time-budget=3000", f"--screenshot={folder}/page.png", address],
            check=True, capture_output=True, timeout=180,
        )
        with open(f"{folder}/page.png", "rb") as file:
            return file.read()


def left_edge(png):
    width, height, _, kind = struct.unpack(">IIBB", png[16:26])
    packed, at = b"", 8
    while at < len(png):
        size, name = struct.unpack(">I4s", png[at:at + 8])
        if name == b"IDAT":
            packed += png[at + 8:at + 8 + size]
        at += size + 12

    # A row's first pixel has nothing to its left, so its filter adds only from the one above.
    rows, stride = zlib.decompress(packed), 1 + width * {2: 3, 6: 4}[kind]
    pixel = bytes(3)
    for at in range(0, height * stride, stride):
        halves = [0, 0, 2, 1, 2][rows[at]]
        pixel = bytes((rows[at + 1 + i] + pixel[i] * halves // 2) % 256 for i in range(3))
        yield pixel.hex()


server = http.server.ThreadingHTTPServer(("127.0.0.1", 0), Site)
threading.Thread(target=server.serve_forever, daemon=True).start()

# The spare height is for the browser's own bars.
edge = left_edge(take_picture(
    f"http://127.0.0.1:{server.server_port}/frames",
    max(width for width, _, _ in WINDOWS),
    sum(height for _, height, _ in WINDOWS) + 200,
))
faults = []
for width, height, scheme in WINDOWS:
    colors = {next(edge) for _ in range(height)}
    if colors != {DESK}:
        faults.append(f"at {width} by {height}, {scheme}, the background has {sorted(colors)}")
sys.exit("\n".join(faults) or None)
