"""Plays the built site in Chromium, for the scripts that need what a page test can't do."""
import functools
import http.server
import json
import os
import shutil
import signal
import socket
import subprocess
import sys
import tempfile
import threading
import time


def golden_save(name):
    with open(f"site/src/rules/golden/{name}.json") as file:
        return json.load(file)


class Tab:
    """A tab that's driven through the DevTools protocol, whose messages each end in a zero byte."""

    def __init__(self, pipe, address):
        self.pipe, self.address, self.unread, self.sent, self.session = pipe, address, b"", 0, {}
        target = self.send("Target.createTarget", url="about:blank")
        self.session = self.send("Target.attachToTarget", flatten=True, **target)

    def send(self, method, **params):
        self.sent += 1
        message = {"id": self.sent, "method": method, "params": params, **self.session}
        self.pipe.sendall(json.dumps(message).encode() + b"\0")
        while True:
            while b"\0" not in self.unread:
                self.unread += self.pipe.recv(65536) or sys.exit("Chromium has gone.")
            text, self.unread = self.unread.split(b"\0", 1)
            reply = json.loads(text)
            if reply.get("id") == self.sent:
                return reply["result"] if "result" in reply else sys.exit(f"{method}: {reply}")

    def evaluate(self, code):
        reply = self.send("Runtime.evaluate", expression=code, returnByValue=True, awaitPromise=True)
        return reply["result"].get("value")

    def read_all(self, selector, field):
        return self.evaluate(f"[...document.querySelectorAll('{selector}')].map(it => it.{field})")

    def next_frame(self):
        self.evaluate("new Promise(done => requestAnimationFrame(() => setTimeout(done)))")

    def open_game(self, save):
        """The save is stored from a page that isn't the game, which might save over it."""
        self.send("Page.navigate", url=self.address + "icon.svg")
        self.evaluate(f"localStorage.workshop = {json.dumps(json.dumps(save))}")
        self.send("Page.navigate", url=self.address)
        while not self.read_all(".rack", "className"):
            time.sleep(0.05)
        self.next_frame()

    def open_ripe_game(self):
        """Lets a new game ripen the first time, and goes back to that moment afterwards."""
        self.evaluate("localStorage.workshop = sessionStorage.ripe; document.body.remove()")
        self.send("Page.navigate", url=self.address)
        while self.read_all(".tag small", "textContent") != ["waiting for you"] * 2:
            time.sleep(0.1)
        self.evaluate("sessionStorage.ripe = localStorage.workshop")

    def mark(self, strip, millimeters):
        box = self.read_all(".reach", "getBoundingClientRect().toJSON()")[strip - 1]
        return box["x"] + box["width"] / 2, box["bottom"] - box["height"] * millimeters / 100

    def point(self, pointer, event, place, **buttons):
        x, y = place
        self.send("Input.dispatchMouseEvent", type=event, pointerType=pointer, x=x, y=y, **buttons)
        self.next_frame()

    def hover(self, pointer, place):
        self.point(pointer, "mouseMoved", place)

    def tap(self, pointer, place, slides=()):
        """Before it's lifted, the pointer goes to each of `slides`, in pixels above `place`."""
        x, y = place
        self.hover(pointer, place)
        self.point(pointer, "mousePressed", place, button="left", buttons=1, clickCount=1)
        for slide in slides:
            place = (x, y - slide)
            self.point(pointer, "mouseMoved", place, button="left", buttons=1)
        self.point(pointer, "mouseReleased", place, button="left", buttons=0, clickCount=1)

    def click(self, selector):
        self.evaluate(f"document.querySelector(`{selector}`).click()")
        self.next_frame()

    def cuttings(self):
        return self.read_all(".cutting", "ariaLabel")


class QuietFiles(http.server.SimpleHTTPRequestHandler):
    def log_message(self, *_):
        pass


def start_chromium(profile, pipe, more_flags):
    program = os.environ.get("CHROME") or os.environ.get("CHROME_PATH") or shutil.which("chromium")
    flags = ["--headless", "--remote-debugging-pipe", "--window-size=1280,900", *more_flags]
    if os.environ.get("STET_NO_BROWSER_SANDBOX"):
        flags.append("--no-sandbox")

    # Chromium reads its commands from descriptor 3, and answers on 4.
    command = ["sh", "-c", 'exec "$@" 3<&0 4<&0', "sh", program or sys.exit("This needs Chromium.")]
    return subprocess.Popen(
        [*command, *flags, f"--user-data-dir={profile}"], stdin=pipe, stderr=subprocess.DEVNULL
    )


def run(checks, flags=()):
    """`checks` takes a tab, and yields what was tried, what came of it and what should have."""
    signal.signal(signal.SIGALRM, lambda *_: sys.exit("This took over five minutes."))
    signal.alarm(300)
    files = functools.partial(QuietFiles, directory=os.environ["SITE"])
    server = http.server.ThreadingHTTPServer(("127.0.0.1", 0), files)
    threading.Thread(target=server.serve_forever, daemon=True).start()
    ours, theirs = socket.socketpair()
    with tempfile.TemporaryDirectory(ignore_cleanup_errors=True) as profile:
        chromium = start_chromium(profile, theirs, flags)
        theirs.close()
        try:
            results = list(checks(Tab(ours, f"http://127.0.0.1:{server.server_port}/")))
        finally:
            chromium.terminate()
            chromium.wait()

    failures = [f"{tried}: {got}, not {wanted}" for tried, got, wanted in results if got != wanted]
    if failures:
        sys.exit("\n".join(failures))
