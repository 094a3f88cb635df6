#!/usr/bin/env python3
"""Crashes Chromium's graphics process under the built site, which wipes every canvas."""
import time

import chromium

BUSY_GAME = chromium.golden_save("earlier-save")

EMULATED_GPU = [
    "--use-gl=angle", "--use-angle=swiftshader", "--enable-unsafe-swiftshader",
    "--ignore-gpu-blocklist", "--enable-gpu-rasterization",
]

# Reading a canvas can move it off the GPU, so this reads a copy, laid over black.
PIXELS = """[...document.querySelectorAll("canvas")].map(canvas => {
  const pen = canvas.cloneNode().getContext("2d", {willReadFrequently: true})
  pen.fillRect(0, 0, canvas.width, canvas.height)
  pen.drawImage(canvas, 0, 0)
  return pen.getImageData(0, 0, canvas.width, canvas.height).data
})"""

LISTEN = """["contextlost", "contextrestored"].forEach(name => {
  window[name] = new Promise(done => addEventListener(name, () => done(), {capture: true}))
})"""


def pictures(tab):
    return tab.read_all("canvas", "toDataURL()")


def restart_graphics(tab, meanwhile=None):
    tab.evaluate(LISTEN)
    tab.send("Browser.crashGpuProcess")
    tab.evaluate("contextlost")
    if meanwhile:
        tab.click(meanwhile)
    tab.evaluate("contextrestored")


def count_wrong(tab, wanted):
    """How many pictures aren't as they should be, after up to two seconds."""
    deadline = time.monotonic() + 2
    while True:
        is_last_look = time.monotonic() > deadline
        wrong = sum(got != picture for got, picture in zip(pictures(tab), wanted, strict=True))
        if wrong == 0 or is_last_look:
            return wrong
        time.sleep(0.1)


def checks(tab):
    tab.open_ripe_game()
    tab.click("[aria-label=Pause]")
    before, save = pictures(tab), tab.evaluate("localStorage.workshop")
    yield "the pictures in a ripe game", len(before), 14
    restart_graphics(tab)
    yield "pictures that are wrong in a pause", count_wrong(tab, before), 0
    yield "the pause", tab.read_all(".coach span", "innerText"), ["The ink is paused."]
    yield "whether the save is unchanged", tab.evaluate("localStorage.workshop") == save, True

    # Whatever is on the screen has to look as it would have without the restart, even if it changed
    # or first appeared while the graphics were away. These moves bring up each kind of picture.
    for move in [".book-button", ".discard", ".cutting"]:
        tab.open_game(BUSY_GAME)
        tab.click(move)
        time.sleep(1)  # A bottle takes most of this to settle.
        wanted = pictures(tab)
        restart_graphics(tab)
        yield f"pictures that are wrong after {move} and a restart", count_wrong(tab, wanted), 0

        tab.open_game(BUSY_GAME)
        restart_graphics(tab, meanwhile=move)
        yield f"pictures that are wrong after {move} during one", count_wrong(tab, wanted), 0


def checks_on_a_gpu(tab):
    """On a GPU, as on most devices, a restart also wipes any canvas that isn't on the page."""
    tab.open_game(BUSY_GAME)
    tab.click(".book-button")
    tab.evaluate(f"void (before = {PIXELS})")
    restart_graphics(tab)
    time.sleep(2)

    # The GPU rounds a little differently once it's back, by up to 0.03. Blank paper is out by 20.
    errors = tab.evaluate(f"""{PIXELS}.map((bytes, picture) =>
      bytes.reduce((sum, byte, at) => sum + Math.abs(byte - before[picture][at]), 0) / bytes.length
    )""")
    yield "pictures that are wrong on a GPU", sum(error > 0.5 for error in errors), 0


chromium.run(checks, ["--disable-gpu-process-crash-limit"])
chromium.run(checks_on_a_gpu, EMULATED_GPU)
