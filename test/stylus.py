#!/usr/bin/env python3
"""Cuts strips in the built site with Chromium's emulated stylus, which page tests don't have."""
import functools
import http.server
import json
import os
import shutil
import signal
import socket
import subprocess
import sys
import tempfile
import threading
import time

# Chromium can't emulate a stylus going out of range. Leaving the window sends a strip the same event.
CLEAR_OF_THE_SCREEN = (-10, -10)
BLUE = ["Soak cutting 1: 6.5 ml, 100% blue"]
CRIMSON = ["Soak cutting 1: 6.0 ml, 100% crimson"]


class Tab:
    """A tab that's driven through the DevTools protocol, whose messages each end in a zero byte."""

    def __init__(self, pipe):
        self.pipe, self.unread, self.sent, self.session = pipe, b"", 0, {}
        target = self.send("Target.createTarget", url="about:blank")
        self.session = self.send("Target.attachToTarget", flatten=True, **target)

    def send(self, method, **params):
        self.sent += 1
        message = {"id": self.sent, "method": method, "params": params, **self.session}
        self.pipe.sendall(json.dumps(message).encode() + b"\0")
        while True:
            while b"\0" not in self.unread:
                self.unread += self.pipe.recv(65536) or sys.exit("Chromium has gone.")
            text, self.unread = self.unread.split(b"\0", 1)
            reply = json.loads(text)
            if reply.get("id") == self.sent:
                return reply["result"] if "result" in reply else sys.exit(f"{method}: {reply}")

    def evaluate(self, code):
        reply = self.send("Runtime.evaluate", expression=code, returnByValue=True, awaitPromise=True)
        return reply["result"].get("value")

    def read_all(self, selector, field):
        return self.evaluate(f"[...document.querySelectorAll('{selector}')].map(it => it.{field})")

    def open_ripe_game(self, address):
        """Lets a new game ripen the first time, and goes back to that moment afterwards."""
        self.evaluate("localStorage.workshop = sessionStorage.ripe; document.body.remove()")
        self.send("Page.navigate", url=address)
        while self.read_all(".tag small", "textContent") != ["waiting for you"] * 2:
            time.sleep(0.1)
        self.evaluate("sessionStorage.ripe = localStorage.workshop")

    def mark(self, strip, millimeters):
        box = self.read_all(".reach", "getBoundingClientRect().toJSON()")[strip - 1]
        return box["x"] + box["width"] / 2, box["bottom"] - box["height"] * millimeters / 100

    def point(self, pointer, event, place, **buttons):
        x, y = place
        self.send("Input.dispatchMouseEvent", type=event, pointerType=pointer, x=x, y=y, **buttons)
        self.evaluate("new Promise(done => requestAnimationFrame(() => setTimeout(done)))")

    def hover(self, pointer, place):
        self.point(pointer, "mouseMoved", place)

    def tap(self, pointer, place):
        self.hover(pointer, place)
        self.point(pointer, "mousePressed", place, button="left", buttons=1, clickCount=1)
        self.point(pointer, "mouseReleased", place, button="left", buttons=0, clickCount=1)

    def cuttings(self):
        return self.read_all(".cutting", "ariaLabel")


def checks(tab, address):
    """Yields what was tried, what came of it and what should have."""
    tab.open_ripe_game(address)
    detours = {
        "is lifted clear of the screen": [CLEAR_OF_THE_SCREEN],
        "goes straight there": [],
        "hovers along the strip": [tab.mark(1, 20)],
        "hovers over the masthead": [(300, 20)],
        "hovers over the next strip": [tab.mark(2, 50)],
        "comes back by way of the next strip": [CLEAR_OF_THE_SCREEN, tab.mark(2, 50)],
    }
    for detour, places in detours.items():
        for first, second in [(69, 99), (99, 69)]:
            tab.open_ripe_game(address)
            tab.tap("pen", tab.mark(1, first))
            for place in places:
                tab.hover("pen", place)
            tab.tap("pen", tab.mark(1, second))
            yield f"a stylus that taps at {first} and {detour}", tab.cuttings(), BLUE

    tab.hover("pen", CLEAR_OF_THE_SCREEN)
    yield "scissors left behind after a cut", tab.read_all(".cut-line", "className"), []

    # A tap on another strip does drop the first cut, and so does a mouse that leaves the strip.
    for pointer, strip, low, cutting in [("pen", 2, 65, CRIMSON), ("mouse", 1, 69, BLUE)]:
        tab.open_ripe_game(address)
        tab.tap(pointer, tab.mark(1, 69))
        tab.hover(pointer, CLEAR_OF_THE_SCREEN)
        tab.tap(pointer, tab.mark(strip, 99))
        yield f"a {pointer} that leaves strip 1 and begins again on {strip}", tab.cuttings(), []
        tab.tap(pointer, tab.mark(strip, low))
        yield f"the {pointer}'s next tap there", tab.cuttings(), cutting


class QuietFiles(http.server.SimpleHTTPRequestHandler):
    def log_message(self, *_):
        pass


def start_chromium(profile, pipe):
    program = os.environ.get("CHROME") or os.environ.get("CHROME_PATH") or shutil.which("chromium")
    flags = ["--headless", "--remote-debugging-pipe", "--window-size=1280,900"]
    if os.environ.get("STET_NO_BROWSER_SANDBOX"):
        flags.append("--no-sandbox")

    # Chromium reads its commands from descriptor 3, and answers on 4.
    command = ["sh", "-c", 'exec "$@" 3<&0 4<&0', "sh", program or sys.exit("This needs Chromium.")]
    return subprocess.Popen(
        [*command, *flags, f"--user-data-dir={profile}"], stdin=pipe, stderr=subprocess.DEVNULL
    )


def main():
    signal.signal(signal.SIGALRM, lambda *_: sys.exit("This took over five minutes."))
    signal.alarm(300)
    files = functools.partial(QuietFiles, directory=os.environ["SITE"])
    server = http.server.ThreadingHTTPServer(("127.0.0.1", 0), files)
    threading.Thread(target=server.serve_forever, daemon=True).start()
    ours, theirs = socket.socketpair()
    with tempfile.TemporaryDirectory(ignore_cleanup_errors=True) as profile:
        chromium = start_chromium(profile, theirs)
        theirs.close()
        try:
            results = list(checks(Tab(ours), f"http://127.0.0.1:{server.server_port}/"))
        finally:
            chromium.terminate()
            chromium.wait()

    failures = [f"{tried}: {got}, not {wanted}" for tried, got, wanted in results if got != wanted]
    sys.exit("\n".join(failures) or None)


main()
