#!/usr/bin/env python3
"""Checks the page's layout in windows of many shapes, with text of several sizes."""
import contextlib
import random

import chromium

draw = random.Random(1)

# The browser's size of text, in pixels, and whether there's a touch screen.
DEVICES = [(16, False), (16, True), (12, False), (20, False), (20, True), (24, True)]

# An icon or words count only if they take up room inside their button.
BLANK_BUTTONS = """
  [...document.querySelectorAll(".toolbar button")].map(button => {
    const room = button.getBoundingClientRect();
    const shows = [...button.querySelectorAll("svg, span")].some(part => {
      const box = part.getBoundingClientRect();
      return part.checkVisibility({ visibilityProperty: true, opacityProperty: true })
        && box.width >= 8 && box.height >= 8 && box.left >= room.left && box.right <= room.right;
    });
    return !shows;
  })
"""

# What's wrong with the open notes, if anything.
FAULTS_OF_NOTES = """{
  const find = selector => document.querySelector(selector);
  const box = selector => find(selector).getBoundingClientRect();
  const shows = selector => find(selector)?.checkVisibility();
  const gaveWay = selector => find(selector) && !shows(selector);
  const overlap = (a, b) => a.left < b.right && b.left < a.right && a.top < b.bottom && b.top < a.bottom;
  const rem = parseFloat(getComputedStyle(document.documentElement).fontSize);
  const isUpright = innerHeight >= innerWidth;
  const notes = find(".field-notes"), panel = box(".field-notes");

  const canReach = row => {
    const top = () => Math.max(panel.top, box("th").bottom);
    notes.scrollTop += row.getBoundingClientRect().bottom - panel.bottom + 1;
    const place = row.getBoundingClientRect();
    return place.top >= top() - 1 && place.bottom <= panel.bottom + 1;
  };

  // The height that the notes, the report and the invitation have to share.
  const room = (isUpright ? innerHeight - 0.41 * innerWidth : box(".toolbar").top)
    - box(".captions").bottom;

  Object.entries({
    "too short": panel.height < 80 && notes.scrollHeight > notes.clientHeight,
    "outside the window": panel.left < 0 || panel.right > innerWidth || panel.bottom > innerHeight,
    "on the roost": isUpright && panel.bottom > innerHeight - 0.4 * innerWidth,
    "on something else": [".toolbar", "hgroup", ".captions dl", ".report", ".invitation"]
      .some(other => shows(other) && overlap(panel, box(other))),
    "a row is out of reach": rem <= 16 && ![...notes.querySelectorAll("tbody tr")].every(canReach),
    "the counts or the announcer gave way": !shows(".captions dl") || !shows("main [role=status]"),
    "the title gave way at the usual size of text": rem <= 16 && gaveWay("hgroup"),
    "the report gave way before the invitation": gaveWay(".report") && shows(".invitation"),
    "the report gave way with room to spare": gaveWay(".report") && room > 80 + 8.5 * rem,
    "the invitation gave way with room to spare": gaveWay(".invitation") && room > 80 + 12.5 * rem,
  }).filter(([_, isWrong]) => isWrong).map(([fault]) => fault)
}"""

# Whether a count or its label is cut off, or lies under something else.
IS_A_COUNT_HIDDEN = """
  [...document.querySelectorAll(".captions :is(dt, dd)")].some(part => {
    const words = document.createRange();
    words.selectNodeContents(part);
    const a = words.getBoundingClientRect();
    return a.left < 0 || a.right > innerWidth
      || [...document.querySelectorAll(".invitation, .report, .toolbar")]
        .map(other => other.getBoundingClientRect())
        .some(b => a.left < b.right && b.left < a.right && a.top < b.bottom && b.top < a.bottom);
  })
"""

LONGEST_STORY = "It’s too dark to hunt. Another evening is on its way."


@contextlib.contextmanager
def held_still(tab):
    """Keeps back the page's frames, so that only the window changes, and gives it its longest line."""
    tab.evaluate("var ask = requestAnimationFrame, asked = []; requestAnimationFrame = f => asked.push(f)")
    tab.evaluate(f"document.querySelector('.story').firstChild.data = {LONGEST_STORY!r}")
    yield
    tab.resize(640, 448)
    tab.call("Page.setFontSizes", fontSizes={"standard": 16})
    tab.evaluate("requestAnimationFrame = ask; asked.forEach(f => ask(f))")


def each_window(tab, windows_for):
    """Gives the tab each device in turn, and each of the windows for its size of text."""
    for text_size, has_touch in DEVICES:
        tab.call("Emulation.setTouchEmulationEnabled", enabled=has_touch)
        tab.call("Page.setFontSizes", fontSizes={"standard": text_size})
        for width, height in windows_for(text_size):
            tab.resize(width, height)
            yield f"{width} by {height}, with text of {text_size} pixels"


def windows_for_toolbar(text_size):
    """The styles change at whole or half rems, so no band of widths can fall between these."""
    widths = range(text_size * 30 + 1, text_size * 75, text_size // 2)
    return [(940, 450)] + [
        (width, height)
        for width in widths
        for height in (draw.randint(260, width), draw.randint(width, width * 2))
    ]


def check_buttons(tab):
    faults = [
        window
        for window in each_window(tab, windows_for_toolbar)
        if tab.evaluate(BLANK_BUTTONS) != [False] * 6
    ]
    assert not faults, f"a button is blank in {len(faults)} windows: {faults}"


def small_windows(_):
    """Most are small, since that's where the room runs out."""
    smallest = [(width, height) for width in (320, 360, 568, 640) for height in (260, 280, 321, 350)]
    return smallest + [
        (draw.randint(320, widest), draw.randint(260, tallest))
        for widest, tallest in [(450, 450), (760, 560), (1400, 1200)]
        for _ in range(50)
    ]


def check_counts(tab):
    faults = [window for window in each_window(tab, small_windows) if tab.evaluate(IS_A_COUNT_HIDDEN)]
    assert not faults, f"a count can't be read in {len(faults)} windows: {faults}"


def check_notes(tab, when):
    with held_still(tab):
        faults = [
            f"{window}: {', '.join(found)}"
            for window in each_window(tab, small_windows)
            if (found := tab.evaluate(FAULTS_OF_NOTES))
        ]
    assert not faults, f"{when}, the notes are wrong in {len(faults)} windows: {faults}"


with chromium.open_tab() as tab:
    tab.resize(640, 448)
    tab.visit("/?birds=1000")
    tab.wait_until("the toolbar", lambda: tab.texts(".toolbar"))
    with held_still(tab):
        check_buttons(tab)
        check_counts(tab)

    tab.press("f")
    check_notes(tab, "before any report")
    tab.wait_until("the falcon's report", lambda: tab.texts(".report h2"))
    check_notes(tab, "with the invitation, a report and the aim")
    tab.press("n")
    tab.play_for(1)
    tab.dive_at(450, 210)  # This is past the flock, and clear of the notes.
    tab.wait_until("a best", lambda: tab.texts(".report mark"))
    check_notes(tab, "with a best")
