#!/usr/bin/env python3
"""Whichever of its canvases the page loses, in whatever order, it shows the game as it stands."""
import itertools

from support.chromium import SAMPLE_GAME
from support.graphics import GraphicsTab

# The page's canvases are found as it asks for their pens, so those that are off the page count too.
# `reset` leaves one as the browser would give it back: blank, and with its pen's settings gone.
WIPER = """
  const pens = [], getContext = HTMLCanvasElement.prototype.getContext;
  HTMLCanvasElement.prototype.getContext = function (...options) {
    const pen = getContext.apply(this, options);
    if (!pens.includes(pen)) pens.unshift(pen);
    return pen;
  };

  function wipe(number) {
    const pen = pens.toSorted((a, b) => b.canvas.isConnected - a.canvas.isConnected)[number];
    pen.reset();
    pen.canvas.dispatchEvent(new Event('contextrestored'));
    return play(0.01);
  }
"""


def retry_from(tab, visit):
    tab.click("Album")
    tab.click(f"Try again from visit {visit}")
    tab.click("Give up")


with GraphicsTab(has_gpu=False) as tab:
    tab.send("Page.addScriptToEvaluateOnNewDocument", source=WIPER)
    tab.open()
    canvases = range(tab.run("play(0.1).then(() => pens.length)"))
    for launch in SAMPLE_GAME:
        tab.pay_visit(launch)
    tab.click("Try again from visit 2")
    tab.remember_picture("one trail")
    retry_from(tab, 3)
    tab.remember_picture("two trails")

    # A canvas that's off the page may not be missed until the next game is drawn from it.
    shown, other = ("two trails", 3), ("one trail", 2)
    for order in itertools.product(canvases, repeat=2):
        for number in dict.fromkeys(order):
            tab.run(f"wipe({number})")
        tab.expect_picture(shown[0])
        shown, other = other, shown
        retry_from(tab, shown[1])
        tab.expect_picture(shown[0])
