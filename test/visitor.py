"""Drives Chromium on the built site, for what a page test can't set up: the browser's font size,
forced colors and the back/forward cache. It speaks the DevTools protocol over a pipe.
"""
import contextlib
import fcntl
import json
import os
import subprocess
import tempfile
import time

from camera import chromium, serve

IS_DRAWN = "document.querySelector('.landmark')"


@contextlib.contextmanager
def open_tab():
    """A tab in a new browser, which has nothing saved."""
    (their_input, ours_out), (ours_in, their_output) = os.pipe(), os.pipe()

    # Chromium reads from descriptor 3 and writes to 4, which these may hold the other way round.
    def connect():
        spares = [fcntl.fcntl(end, fcntl.F_DUPFD, 10) for end in (their_input, their_output)]
        for number, spare in enumerate(spares, 3):
            os.dup2(spare, number)

    with tempfile.TemporaryDirectory(ignore_cleanup_errors=True) as folder:
        browser = subprocess.Popen(
            [*chromium(folder), "--remote-debugging-pipe"],
            preexec_fn=connect, close_fds=False,
            stdout=subprocess.DEVNULL, stderr=subprocess.DEVNULL,
        )
        os.close(their_input)
        os.close(their_output)

        # Chromium quits when its pipe is closed.
        with open(ours_in, "rb") as replies, open(ours_out, "wb", buffering=0) as requests:
            yield Tab(requests, replies, serve())
        browser.wait(60)


class Tab:
    def __init__(self, requests, replies, origin):
        self.requests, self.replies, self.origin = requests, replies, origin
        self.unread, self.calls, self.session = b"", 0, {}
        target = self.call("Target.createTarget", url="about:blank")
        self.session = self.call("Target.attachToTarget", **target, flatten=True)
        self.call("Page.enable")

    def call(self, method, **params):
        self.calls += 1
        request = {"id": self.calls, "method": method, "params": params, **self.session}
        self.requests.write(json.dumps(request).encode() + b"\0")
        while True:
            while b"\0" not in self.unread:
                more = self.replies.read1(1 << 20)
                assert more, "Chromium has quit"
                self.unread += more
            message, self.unread = self.unread.split(b"\0", 1)
            reply = json.loads(message)
            if reply.get("id") == self.calls:
                if "error" in reply:
                    raise ConnectionError(f"{method}: {reply['error']}")
                return reply["result"]

    def ask(self, script):
        """What some JavaScript gives in the page."""
        reply = self.call(
            "Runtime.evaluate", expression=script, returnByValue=True, awaitPromise=True
        )
        assert "exceptionDetails" not in reply, reply["exceptionDetails"]
        return reply["result"].get("value")

    def wait_for(self, condition):
        deadline = time.monotonic() + 90
        while time.monotonic() < deadline:
            # A page can't be asked while it's being replaced.
            with contextlib.suppress(ConnectionError):
                if self.ask(f"Boolean({condition})"):
                    return self.settle()
            time.sleep(0.05)
        raise TimeoutError(condition)

    def settle(self):
        self.ask("new Promise(done => requestAnimationFrame(() => requestAnimationFrame(done)))")

    def finish_animations(self):
        self.ask("document.getAnimations().forEach(it => it.finish())")

    def visit(self, query):
        """Loads a page, as typing its address does."""
        self.load("Page.navigate", url=f"{self.origin}/?{query}")

    def reload(self):
        self.load("Page.reload")

    def load(self, method, **params):
        began = self.ask("performance.timeOrigin")
        self.call(method, **params)
        self.wait_for(f"performance.timeOrigin != {began} && {IS_DRAWN}")

    def go(self, steps):
        """Goes forward through the history, or back if `steps` is negative."""
        goal = self.ask("navigation.currentEntry.index") + steps
        self.ask(f"void setTimeout(() => history.go({steps}))")
        self.wait_for(f"navigation.currentEntry.index == {goal} && {IS_DRAWN}")

    def resize(self, width, height, pixel_ratio=1):
        self.call(
            "Emulation.setDeviceMetricsOverride",
            width=width, height=height, deviceScaleFactor=pixel_ratio, mobile=False,
        )
        self.settle()

    def each(self, selector, value="it.textContent"):
        return self.ask(f"[...document.querySelectorAll({selector!r})].map(it => {value})")

    def row(self):
        return self.each(".slots .stroke", "it.dataset.stroke")

    def crossed_out(self):
        return self.each(".crossed-out", "it.dataset.mimes")

    def press(self, label):
        """Presses the first button that has this label, once it's ready."""
        button = f"""[...document.querySelectorAll('button:enabled:not([aria-disabled=true])')]
          .find(it => (it.ariaLabel ?? it.textContent) == {label!r})"""
        self.wait_for(button)
        self.ask(f"{button}.click()")
        self.settle()

    def refuse_saves(self):
        """Makes this page's storage act full, until `allow_saves`."""
        self.ask("""window.realSetItem = Storage.prototype.setItem;
          void (Storage.prototype.setItem = () => { throw new DOMException("full") })""")

    def allow_saves(self):
        self.ask("void (Storage.prototype.setItem = realSetItem)")

    def send(self, *strokes):
        """Adds these gestures to the row, sends it, and hurries until the buttons are ready."""
        for stroke in strokes:
            self.press(f"Mime the {stroke}")
        self.press("Send them off")
        self.wait_for("""[...document.querySelectorAll('.actions :enabled')]
          .some(it => it.innerText == 'Hurry them along' ? it.click() : !it.matches('.primary'))""")


def expect(found, wanted):
    assert found == wanted, f"found {found}, and not {wanted}"
