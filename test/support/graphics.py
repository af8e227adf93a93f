"""Takes the page's graphics away, and compares its picture with one from before."""
import json

from .chromium import Tab

# Only a canvas that the GPU draws is lost with it. Chromium would give up on the GPU after three
# crashes.
GPU_FLAGS = [
    "--enable-gpu",
    "--use-angle=swiftshader",
    "--enable-unsafe-swiftshader",
    "--ignore-gpu-blocklist",
    "--enable-gpu-rasterization",
    "--disable-gpu-process-crash-limit",
]

# Each is a left, top, right and bottom in the picture's units, where something is always moving.
# A spent top never comes wholly to rest, and the sample game's second stops by the doorstep.
TOPS = [(715, 115, 795, 190), (385, 550, 465, 620)]
BASKETS = {"Cottage": (375, 255, 475, 365), "Manor": (375, 335, 475, 440)}

SPY = """
  const pictures = {};
  let losses = 0;
  addEventListener('contextlost', () => losses++, true);

  function pixels() {
    const pen = new OffscreenCanvas(840, 664).getContext('2d', {willReadFrequently: true});
    pen.drawImage(document.querySelector('canvas'), 0, 0, 840, 664);
    return pen.getImageData(0, 0, 840, 664).data;
  }

  function wrongPixels(name, tolerance) {
    const {wanted, moving} = pictures[name], found = pixels();
    let wrong = 0;
    for (let i = 0; i < found.length; i += 4) {
      if ([0, 1, 2, 3].every(c => Math.abs(found[i + c] - wanted[i + c]) <= tolerance)) continue;
      const x = i / 4 % 840, y = i / 4 / 840;
      if (!moving.some(([l, t, r, b]) => l <= x && x < r && t <= y && y < b)) wrong++;
    }
    return wrong;
  }

  // Waits for this much of the game's time, of which a frame takes at most a quarter of a second.
  async function play(seconds) {
    let last = await new Promise(requestAnimationFrame);
    while (seconds > 0) {
      const now = await new Promise(requestAnimationFrame);
      seconds -= Math.min(now - last, 250) / 1000;
      last = now;
    }
  }
"""


class GraphicsTab(Tab):
    def __init__(self, has_gpu):
        super().__init__(GPU_FLAGS if has_gpu else [])

        # Out of 255. Even with no reset, a GPU smooths a trail's edges differently each time.
        self.tolerance = 64 if has_gpu else 0

    def open(self, link=""):
        self.send("Page.addScriptToEvaluateOnNewDocument", source=SPY)
        super().open(link)

    def remember_picture(self, name, house="Cottage"):
        moving = json.dumps([*TOPS, BASKETS[house]])
        self.run("play(2)")  # The sparks and the points have to fade.
        self.run(f"void (pictures[{name!r}] = {{wanted: pixels(), moving: {moving}}})")

    def expect_picture(self, name):
        self.wait_for(f"wrongPixels({name!r}, {self.tolerance})", 0)

    def reset_graphics(self):
        """Returns once the canvas has been lost. The browser gives it back a little later."""
        losses = self.run("losses")
        self.send("Browser.crashGpuProcess")
        self.wait_for(f"losses > {losses}")
