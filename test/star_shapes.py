#!/usr/bin/env python3
"""In any theme, every star can be seen, and is solid just if it was earned."""
from support.chromium import SAMPLE_GAME, Tab, expect

LINK = "#cottage/cork,24,5,clockwise/bead,28,5,clockwise/needle,-40,8,counterclockwise"
THEMES = [("none", "dark"), ("active", "dark"), ("active", "light")]

# Tells a star's shape from a picture of it. Ink is whatever has a contrast of 3 with the corner.
SHAPE = """async png => {
  const bitmap = await createImageBitmap(new Blob([Uint8Array.from(atob(png), c => c.charCodeAt())]));
  const {width, height} = bitmap, pen = new OffscreenCanvas(width, height).getContext('2d');
  pen.drawImage(bitmap, 0, 0);
  const pixels = pen.getImageData(0, 0, width, height).data;
  const light = i => [0.2126, 0.7152, 0.0722]
    .reduce((sum, share, c) => sum + share * (pixels[4 * i + c] / 255) ** 2.2, 0.05);
  const isInk = i => Math.max(light(i) / light(0), light(0) / light(i)) >= 3;
  const ink = [...Array(width * height).keys()].filter(isInk);
  if (ink.length == 0) return 'unseen';
  const mean = part => Math.round(ink.reduce((sum, i) => sum + part(i), 0) / ink.length);
  return isInk(mean(i => i / width | 0) * width + mean(i => i % width)) ? 'solid' : 'hollow';
}"""


def shapes(tab, place):
    stars = f"[...document.querySelectorAll('{place} .stars > *')]"
    for box in tab.run(f"{stars}.map(star => star.getBoundingClientRect().toJSON())"):
        clip = {side: box[side] for side in ["x", "y", "width", "height"]} | {"scale": 4}
        yield tab.run(f"({SHAPE})({tab.send('Page.captureScreenshot', clip=clip)['data']!r})")


def expect_stars(tab, place, counts):
    wanted = ["solid" if star < count else "hollow" for count in counts for star in range(3)]
    for forced, scheme in THEMES:
        theme = {"forced-colors": forced, "prefers-color-scheme": scheme}
        features = [{"name": name, "value": value} for name, value in theme.items()]
        tab.send("Emulation.setEmulatedMedia", features=features)
        tab.wait_for_stillness()
        expect((place, theme, list(shapes(tab, place))), (place, theme, wanted))


with Tab() as tab:
    tab.open(LINK)
    expect_stars(tab, ".invitation", [1])
    tab.click("Beat it")
    for launch in SAMPLE_GAME:
        tab.pay_visit(launch)
    expect_stars(tab, ".ending", [1])
    expect_stars(tab, ".street", [1, 0, 0])
    tab.click("Album")
    expect_stars(tab, ".entry", [1])
