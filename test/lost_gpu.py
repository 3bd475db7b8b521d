#!/usr/bin/env python3
"""Crashes the GPU early, midway and late in a landing, each time with a count on its way."""
import chromium


def roosting(tab):
    return (tab.counts() or [0, 0])[1]


with chromium.open_tab() as tab:
    tab.resize(320, 260)
    tab.visit("/?birds=1000&dusk=1")
    for landed in [1, 400, 850]:
        tab.wait_until(f"{landed} to land", lambda: roosting(tab) >= landed)
        tab.set_gpu_late(True)
        tab.play_for(0.3)
        tab.crash_gpu()
        tab.set_gpu_late(False)
        tab.wait_until("the counts to start again", lambda: tab.counts() == [1000, 0, 0])

    tab.wait_until("the last bird to land", lambda: tab.counts() == [0, 1000, 0])
    tab.wait_until("another evening", lambda: tab.counts()[:2] == [1000, 0])
    tab.wait_until("a report", lambda: tab.texts(".report h2"))
