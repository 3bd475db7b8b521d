#!/usr/bin/env python3
"""Ends an evening in each way, while the GPU still owes it both a count and a report. They come
late, or never. The next evening must show neither, and must get its own."""
import chromium

# Notes down each change, since an old count might show for only a moment.
WATCH = """
  var shown = new Set();
  new MutationObserver(() => {
    shown.add(document.querySelectorAll(".captions dd")[1].innerText + " roosting");
    if (document.querySelector(".report h2")) shown.add("a report");
  }).observe(document.body, { subtree: true, childList: true, characterData: true });
"""


def check(tab, key, birds):
    """With no key, a crash ends the evening."""
    tab.visit("/?birds=1000&dusk=0.9")
    tab.wait_until("the landing", lambda: tab.counts() and tab.counts()[1] > 0)
    tab.set_gpu_late(True)
    tab.dive_at(160, 120)
    tab.play_for(3)

    if key:
        tab.press(key)
        tab.play_for(1)
    else:
        tab.crash_gpu()

    story = "Each bird is watching" if key else "The birds are tiring"
    assert tab.counts() == [birds, 0, 0], f"after {key or 'a crash'}, the counts are {tab.counts()}"
    assert tab.texts(".story")[0].startswith(story), tab.texts(".story")

    tab.evaluate(WATCH)
    tab.set_gpu_late(False)
    tab.play_for(0.5)
    assert set(tab.evaluate("[...shown]")) <= {"0 roosting"}, tab.evaluate("[...shown]")

    tab.dive_at(160, 120)
    tab.wait_until("a fresh count", lambda: tab.counts() != [birds, 0, 0])
    tab.wait_until("a fresh report", lambda: "yours" in "".join(tab.texts(".report h2")))


for key, birds in [(None, 1000), ("n", 1000), ("1", 2000)]:
    with chromium.open_tab() as tab:
        tab.resize(320, 260)
        check(tab, key, birds)
