#!/usr/bin/env python3
"""Plays the built site on an emulated phone. Unlike a page test's window, a phone grows its page to
fit whatever is too wide, and then only part of that page is on the screen."""
import chromium

# The box of each match, measured from the corner of the screen.
BOXES = """[...document.querySelectorAll(`%s`)].map(it => {
  const {x, y, width, height} = it.getBoundingClientRect()
  return [x - visualViewport.offsetLeft, y - visualViewport.offsetTop, width, height]
})"""
RINSE = "[aria-label='Rinse out bottle A']"


def game_with(upgrades):
    """Bottle A has blue in it."""
    save = chromium.golden_save("before-put-back")
    jars_bought = [0, 1, 1, 2][upgrades]
    return {**save, "upgrades_bought": upgrades, "jars": save["jars"] + [None] * jars_bought}


def count_in_view(tab, selector, screen_width, screen_height):
    return sum(
        0 <= x and x + width <= screen_width and 0 <= y and y + height <= screen_height
        for x, y, width, height in tab.evaluate(BOXES % selector)
    )


def touch(tab, places):
    for step, (x, y) in enumerate(places):
        event = "touchMove" if step else "touchStart"
        tab.send("Input.dispatchTouchEvent", type=event, touchPoints=[{"x": x, "y": y}])
        tab.next_frame()
    tab.send("Input.dispatchTouchEvent", type="touchEnd", touchPoints=[])
    tab.next_frame()


def swipe_up(tab):
    """The finger comes to rest before it's lifted, so that the page doesn't glide on."""
    touch(tab, [(4, y) for y in [600, 550, 400, 250] + [100] * 12])


def checks(tab):
    tab.send("Emulation.setTouchEmulationEnabled", enabled=True)
    for width, height in [(320, 640), (360, 740), (390, 800)]:
        size = {"width": width, "height": height, "deviceScaleFactor": 1}
        tab.send("Emulation.setDeviceMetricsOverride", mobile=True, **size)
        for upgrades in range(4):
            phone = f"at {width} by {height} with {upgrades} upgrades"
            tab.open_game(game_with(upgrades))
            yield f"the page's width {phone}", tab.read_all("html", "scrollWidth"), [width]
            shown = count_in_view(tab, ".offer strong, .offer + .ledge .coins", width, height)
            yield f"the offer's name and price in view {phone}", shown, 2 if upgrades < 3 else 0

            while not count_in_view(tab, RINSE, width, height):
                swipe_up(tab)
            [(x, y, _, _)] = tab.evaluate(BOXES % RINSE)
            touch(tab, [(x + 30, y + 15)])
            yield f"the bottle {phone}", tab.read_all(".label h3", "innerText"), ["A · 0.0 ml"]
            shown = count_in_view(tab, ".put-back, [aria-label=Pause]", width, height)
            yield f"Put back and Pause in view {phone}", shown, 2


chromium.run(checks)
