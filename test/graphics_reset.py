#!/usr/bin/env python3
"""When the browser restarts its graphics process, the picture comes back and the game goes on."""
from support.chromium import SAMPLE_GAME, expect
from support.graphics import GraphicsTab


def click_straight_ahead(tab):
    box = tab.run("document.querySelector('canvas').getBoundingClientRect().toJSON()")
    scale = box["width"] / 840
    tab.click_at(box["x"] + 420 * scale, box["y"] + 441 * scale)


with GraphicsTab(has_gpu=True) as tab:
    tab.open()
    tab.pay_visit(SAMPLE_GAME[0])
    tab.remember_picture("first visit")
    tab.reset_graphics()
    tab.expect_picture("first visit")
    click_straight_ahead(tab)
    expect(tab.texts(".reading"), ["Straight", "5 of 10"])
    for launch in SAMPLE_GAME[1:]:
        tab.pay_visit(launch)
    expect(tab.texts(".points, .score"), ["110", "+70", "+5", "+35"])
    tab.remember_picture("ending")

    tab.click("Try again from visit 3")
    tab.click("Launch")
    tab.run("play(0.5)")
    tab.reset_graphics()
    tab.wait_for_rim()
    expect(tab.texts(".score"), ["110"])
    tab.expect_picture("ending")

    tab.click("Manor")
    tab.remember_picture("manor", house="Manor")
    tab.click("Cottage")
    tab.reset_graphics()
    tab.click("Manor")
    tab.expect_picture("manor")
