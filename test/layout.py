#!/usr/bin/env python3
"""Checks the page's layout in windows of many shapes, with text of several sizes."""
import random

import chromium

draw = random.Random(1)

# The browser's size of text, in pixels, and whether there's a touch screen.
DEVICES = [(16, False), (16, True), (12, False), (20, False), (20, True), (24, True)]

# An icon or words count only if they take up room inside their button.
BLANK_BUTTONS = """
  [...document.querySelectorAll(".toolbar button")].map(button => {
    const room = button.getBoundingClientRect();
    const shows = [...button.querySelectorAll("svg, span")].some(part => {
      const box = part.getBoundingClientRect();
      return part.checkVisibility({ visibilityProperty: true, opacityProperty: true })
        && box.width >= 8 && box.height >= 8 && box.left >= room.left && box.right <= room.right;
    });
    return !shows;
  })
"""


def hold_still(tab):
    """Stops the page's frames, so that only the window changes."""
    tab.evaluate("window.requestAnimationFrame = () => 0")


def each_window(tab, windows_for):
    """Gives the tab each device in turn, and each of the windows for its size of text."""
    for text_size, has_touch in DEVICES:
        tab.call("Emulation.setTouchEmulationEnabled", enabled=has_touch)
        tab.call("Page.setFontSizes", fontSizes={"standard": text_size})
        for width, height in windows_for(text_size):
            tab.resize(width, height)
            yield f"{width} by {height}, with text of {text_size} pixels"


def windows_for_toolbar(text_size):
    """The styles change at whole or half rems, so no band of widths can fall between these."""
    widths = range(text_size * 30 + 1, text_size * 75, text_size // 2)
    return [(940, 450)] + [
        (width, height)
        for width in widths
        for height in (draw.randint(260, width), draw.randint(width, width * 2))
    ]


def check_buttons(tab):
    faults = [
        window
        for window in each_window(tab, windows_for_toolbar)
        if tab.evaluate(BLANK_BUTTONS) != [False] * 6
    ]
    assert not faults, f"a button is blank in {len(faults)} windows: {faults}"


with chromium.open_tab() as tab:
    tab.resize(640, 448)
    tab.visit("/?birds=1000")
    tab.wait_until("the toolbar", lambda: tab.texts(".toolbar"))
    hold_still(tab)
    check_buttons(tab)
