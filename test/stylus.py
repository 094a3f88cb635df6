#!/usr/bin/env python3
"""Cuts strips in the built site with Chromium's emulated stylus, which page tests don't have."""
import chromium

# Chromium can't emulate a stylus going out of range. Leaving the window sends a strip the same event.
CLEAR_OF_THE_SCREEN = (-10, -10)
BLUE = ["Soak cutting 1: 6.5 ml, 100% blue"]
CRIMSON = ["Soak cutting 1: 6.0 ml, 100% crimson"]


def saved_cuts(tab):
    return tab.evaluate("JSON.parse(localStorage.workshop).tray.flatMap(slot => slot?.span ?? [])")


def checks(tab):
    tab.open_ripe_game()
    detours = {
        "is lifted clear of the screen": [CLEAR_OF_THE_SCREEN],
        "goes straight there": [],
        "hovers along the strip": [tab.mark(1, 20)],
        "hovers over the masthead": [(300, 20)],
        "hovers over the next strip": [tab.mark(2, 50)],
        "comes back by way of the next strip": [CLEAR_OF_THE_SCREEN, tab.mark(2, 50)],
    }
    for detour, places in detours.items():
        for first, second in [(69, 99), (99, 69)]:
            tab.open_ripe_game()
            tab.tap("pen", tab.mark(1, first))
            for place in places:
                tab.hover("pen", place)
            tab.tap("pen", tab.mark(1, second))
            yield f"a stylus that taps at {first} and {detour}", tab.cuttings(), BLUE

    tab.hover("pen", CLEAR_OF_THE_SCREEN)
    yield "scissors left behind after a cut", tab.read_all(".cut-line", "className"), []

    # A tap on another strip does drop the first cut, and so does a mouse that leaves the strip.
    for pointer, strip, low, cutting in [("pen", 2, 65, CRIMSON), ("mouse", 1, 69, BLUE)]:
        tab.open_ripe_game()
        tab.tap(pointer, tab.mark(1, 69))
        tab.hover(pointer, CLEAR_OF_THE_SCREEN)
        tab.tap(pointer, tab.mark(strip, 99))
        yield f"a {pointer} that leaves strip 1 and begins again on {strip}", tab.cuttings(), []
        tab.tap(pointer, tab.mark(strip, low))
        yield f"the {pointer}'s next tap there", tab.cuttings(), cutting

    # A stylus that keeps within 12 pixels taps where it landed. One that strays further drags.
    for slides in [[1], [-6], [12], [-12], [12, -12, 9]]:
        tab.open_ripe_game()
        tab.tap("pen", tab.mark(1, 77), slides)
        yield f"one tap that slides {slides}", tab.cuttings(), []
        tab.tap("pen", tab.mark(1, 41), slides)
        yield f"two taps that slide {slides}", saved_cuts(tab), [{"low": 41, "high": 77}]

    for stray in [13, -13]:
        tab.open_ripe_game()
        tab.tap("pen", tab.mark(1, 20))
        tab.tap("pen", tab.mark(1, 77), [stray, tab.mark(1, 77)[1] - tab.mark(1, 78)[1]])
        yield f"a drag that strays {stray} pixels", saved_cuts(tab), [{"low": 77, "high": 78}]


chromium.run(checks)
