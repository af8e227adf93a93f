#!/usr/bin/env python3
"""A double tap is timed by the browser's own stamps, which the page tests put a clock in place of."""
import time

from support.chromium import Tab, expect


def tap(tab, place, seconds):
    tab.send("Input.dispatchTouchEvent", type="touchStart", touchPoints=[place], timestamp=seconds)
    tab.send("Input.dispatchTouchEvent", type="touchEnd", touchPoints=[], timestamp=seconds)
    tab.run("new Promise(requestAnimationFrame)")


# The taps carry their own times, so it doesn't matter how long they take to arrive.
for pause, sliders in [(0.65, ["28° right", "5 of 10"]), (0.75, ["53° left", "10 of 10"])]:
    with Tab() as tab:
        tab.send("Emulation.setTouchEmulationEnabled", enabled=True)
        tab.open()
        box = tab.run("document.querySelector('canvas').getBoundingClientRect().toJSON()")
        beside_album = {"x": box["x"] + 10, "y": box["y"] + box["height"] / 2}
        tab.click("Album")
        tab.wait_for_stillness()
        now = time.time()
        tap(tab, beside_album, now)
        tab.wait_for("document.querySelector('dialog') == null")
        tap(tab, beside_album, now + pause)
        expect(tab.texts(".reading"), sliders)
