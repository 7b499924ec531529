"""Serves and photographs the built site, since a page test can only read a canvas's pixels."""
import http.server
import json
import os
import shutil
import struct
import subprocess
import tempfile
import threading
import zlib


def serve(markup="", posted=None):
    """Serves the built site, with `markup` at /frames. Returns its address."""

    class Site(http.server.SimpleHTTPRequestHandler):
        def __init__(self, *args):
            super().__init__(*args, directory=os.environ["SITE"])

        def do_GET(self):
            if self.path != "/frames":
                return super().do_GET()
            self.send_response(200)
            self.send_header("content-type", "text/html")
            self.end_headers()
            self.wfile.write(markup.encode())

        def do_POST(self):
            posted.append(json.loads(self.rfile.read(int(self.headers["content-length"]))))
            self.send_response(204)
            self.end_headers()

        def log_message(self, *args):
            pass

    server = http.server.ThreadingHTTPServer(("127.0.0.1", 0), Site)
    threading.Thread(target=server.serve_forever, daemon=True).start()
    return f"http://127.0.0.1:{server.server_port}"


def chromium(folder):
    program = os.environ.get("CHROME") or os.environ.get("CHROME_PATH") or shutil.which("chromium")
    return [program, "--headless", "--no-sandbox", "--disable-background-networking",
            f"--user-data-dir={folder}"]


def photograph(markup, width, height):
    """Shows a page beside the built site. Returns its PNG, and the last JSON that it posted."""
    posted = [None]
    origin = serve(markup, posted)
    with tempfile.TemporaryDirectory(ignore_cleanup_errors=True) as folder:
        # The spare height is for the browser's own bars.
        subprocess.run(
            [*chromium(folder), f"--window-size={width},{height + 200}",
             "--virtual-time-budget=3000", f"--screenshot={folder}/page.png", f"{origin}/frames"],
            check=True, capture_output=True, timeout=180,
        )
        with open(f"{folder}/page.png", "rb") as file:
            return file.read(), posted[-1]


def pixels(png, columns):
    """Each row of a picture, as the red, green and blue bytes of its first pixels."""
    width, height, _, kind = struct.unpack(">IIBB", png[16:26])
    packed, at = b"", 8
    while at < len(png):
        size, name = struct.unpack(">I4s", png[at:at + 8])
        if name == b"IDAT":
            packed += png[at + 8:at + 8 + size]
        at += size + 12

    data, step = zlib.decompress(packed), {2: 3, 6: 4}[kind]
    stride = 1 + width * step

    # Each row begins with a spare black pixel, so that its first has something to its left.
    above = bytes(step * (columns + 1))
    for at in range(0, height * stride, stride):
        guess = FILTERS[data[at]]
        row = bytearray(step) + data[at + 1:at + 1 + columns * step]
        for i in range(step, len(row)):
            row[i] = (row[i] + guess(row[i - step], above[i], above[i - step])) % 256
        above = bytes(row)
        yield [above[i:i + 3] for i in range(step, len(row), step)]


def paeth(left, up, corner):
    to_left, to_up, to_corner = abs(up - corner), abs(left - corner), abs(left + up - 2 * corner)
    return left if to_left <= min(to_up, to_corner) else up if to_up <= to_corner else corner


FILTERS = [
    lambda left, up, corner: 0,
    lambda left, up, corner: left,
    lambda left, up, corner: up,
    lambda left, up, corner: (left + up) // 2,
    paeth,
]
