#!/usr/bin/env python3
"""Crashes Chromium's graphics process under the built site, which wipes every canvas."""
import time

import chromium

RECOVERY = """void (window.recovery = new Promise(done =>
  document.addEventListener("contextrestored", () => done(), {capture: true})
))"""


def pictures(tab):
    return tab.read_all("canvas", "toDataURL()")


def restart_graphics(tab):
    tab.evaluate(RECOVERY)
    tab.send("Browser.crashGpuProcess")
    tab.evaluate("recovery")


def count_wrong(tab, wanted):
    """How many pictures aren't as they should be, after up to two seconds."""
    deadline = time.monotonic() + 2
    while True:
        is_last_look = time.monotonic() > deadline
        wrong = sum(got != picture for got, picture in zip(pictures(tab), wanted, strict=True))
        if wrong == 0 or is_last_look:
            return wrong
        time.sleep(0.1)


def checks(tab):
    tab.open_ripe_game()
    tab.click("[aria-label=Pause]")
    before, save = pictures(tab), tab.evaluate("localStorage.workshop")
    yield "the pictures in a ripe game", len(before), 14
    restart_graphics(tab)
    yield "pictures that are wrong in a pause", count_wrong(tab, before), 0
    yield "the pause", tab.read_all(".coach span", "innerText"), ["The ink is paused."]
    yield "whether the save is unchanged", tab.evaluate("localStorage.workshop") == save, True


chromium.run(checks)
