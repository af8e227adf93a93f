"""Plays the built page in Chromium, for the few things that a page test can't do to a browser."""
import functools
import http.server
import json
import os
import select
import subprocess
import tempfile
import threading
import time

PATIENCE_SECONDS = 60

# The same as sample_game in site/src/rules/samples.tests. Its visits score 70, 5 and 35.
SAMPLE_GAME = [
    ("Cork", "Clockwise", 24, 5),
    ("Bead", "Clockwise", 28, 5),
    ("Needle", "Counterclockwise", -40, 8),
]


def expect(found, wanted):
    assert found == wanted, f"expected {wanted!r}, but found {found!r}"


class QuietFiles(http.server.SimpleHTTPRequestHandler):
    def log_message(self, *_):
        pass


class Tab:
    """The one tab of a browser of its own, which is 1280 by 800 and has nothing saved."""

    def __init__(self, flags=()):
        files = functools.partial(QuietFiles, directory=os.environ["SITE"])
        self.server = http.server.ThreadingHTTPServer(("127.0.0.1", 0), files)
        threading.Thread(target=self.server.serve_forever, daemon=True).start()
        self.profile = tempfile.TemporaryDirectory(ignore_cleanup_errors=True)

        # Chromium reads DevTools commands from descriptor 3, and answers on 4.
        self.browser = subprocess.Popen(
            ["sh", "-c", 'exec "$@" 3<&0 4>&1 </dev/null >/dev/null 2>&1', "sh"]
            + [os.environ.get("CHROME_PATH") or "chromium", "--headless", "--no-sandbox"]
            + ["--remote-debugging-pipe", f"--user-data-dir={self.profile.name}", *flags],
            stdin=subprocess.PIPE,
            stdout=subprocess.PIPE,
        )
        self.sent, self.unread, self.session = 0, b"", None

    def __enter__(self):
        target = self.send("Target.createTarget", url="about:blank")
        self.session = self.send("Target.attachToTarget", **target, flatten=True)["sessionId"]
        self.send("Page.enable")
        self.send("Emulation.setFocusEmulationEnabled", enabled=True)
        size = {"width": 1280, "height": 800, "deviceScaleFactor": 1, "mobile": False}
        self.send("Emulation.setDeviceMetricsOverride", **size)
        return self

    def __exit__(self, *_):
        self.browser.terminate()
        self.browser.wait()
        self.profile.cleanup()

    def send(self, method, **params):
        self.sent += 1
        command = {"id": self.sent, "method": method, "params": params}
        if self.session and not method.startswith("Browser."):
            command["sessionId"] = self.session
        self.browser.stdin.write(json.dumps(command).encode() + b"\0")
        self.browser.stdin.flush()
        while (reply := self.receive()).get("id") != self.sent:
            pass
        assert "error" not in reply, reply
        return reply["result"]

    def receive(self):
        while b"\0" not in self.unread:
            is_ready = select.select([self.browser.stdout], [], [], PATIENCE_SECONDS)[0]
            more = is_ready and os.read(self.browser.stdout.fileno(), 1 << 16)
            assert more, "Chromium has stopped answering"
            self.unread += more
        message, self.unread = self.unread.split(b"\0", 1)
        return json.loads(message)

    def run(self, script):
        reply = self.send(
            "Runtime.evaluate", expression=script, returnByValue=True, awaitPromise=True
        )
        assert "exceptionDetails" not in reply, reply["exceptionDetails"]
        return reply["result"].get("value")

    def wait_for(self, script, wanted=True):
        deadline = time.monotonic() + PATIENCE_SECONDS
        while (found := self.run(script)) != wanted:
            assert time.monotonic() < deadline, f"{script} is still {found!r}, and not {wanted!r}"
            time.sleep(0.1)

    def wait_for_stillness(self):
        self.run("Promise.allSettled(document.getAnimations().map(motion => motion.finished))")

    def open(self, link=""):
        self.send("Page.navigate", url=f"http://127.0.0.1:{self.server.server_port}/{link}")
        self.wait_for("document.querySelector('canvas') != null")

    def texts(self, selector):
        return self.run(f"[...document.querySelectorAll({selector!r})].map(e => e.textContent)")

    def click(self, label):
        self.wait_for(f"{control(label)} != null")
        self.wait_for_stillness()
        box = self.run(f"{control(label)}.getBoundingClientRect().toJSON()")
        self.click_at(box["x"] + box["width"] / 2, box["y"] + box["height"] / 2)

    def click_at(self, x, y):
        for step in ["mousePressed", "mouseReleased"]:
            self.send("Input.dispatchMouseEvent", type=step, button="left", clickCount=1, x=x, y=y)

    def launch(self, tip, spin, aim, throw):
        self.click(tip)
        self.click(spin)
        for label, value in [("Aim", aim), ("Throw", throw)]:
            self.run(f"{control(label)}.value = {value}")
            self.run(f"{control(label)}.dispatchEvent(new Event('input', {{bubbles: true}}))")
        self.click("Launch")

    def wait_for_rim(self):
        self.wait_for("document.querySelector('.scoreboard').textContent.includes('rim is down')")

    def pay_visit(self, launch):
        if self.run(f"{control('Hurry')}.ariaPressed") != "true":
            self.click("Hurry")
        self.launch(*launch)
        self.wait_for_rim()


def control(label):
    """JavaScript for the first control that's in reach, and whose label begins with this."""
    reach = "(document.querySelector('dialog[open]') ?? document)"
    is_match = f"e => (e.ariaLabel ?? e.textContent).startsWith({label!r})"
    return f"[...{reach}.querySelectorAll('button, input')].find({is_match})"
