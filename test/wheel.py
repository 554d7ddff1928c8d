#!/usr/bin/env python3
"""Ctrl or Command with the wheel zooms the built page's picture about the pointer.

A trackpad's pinch arrives the same way. Stet's test tabs can't hold a key while the wheel turns, so
this drives Chromium through its debugging pipe.
"""
import contextlib
import functools
import http.server
import json
import os
import shutil
import signal
import subprocess
import sys
import tempfile
import threading

MODIFIERS = {"Ctrl": 2, "Command": 4}
TIME_LIMIT_SECONDS = 120

# Gives the screen's x for the axis's 0 and 1, and a y in the picture, once they've been drawn.
READ_AXIS = """(async () => {
  const tick = label => [...document.querySelectorAll(".axis text")]
    .find(text => text.textContent == label)
  do { await new Promise(requestAnimationFrame) } while (!tick("0") || !tick("1"))
  const place = label => new DOMPoint(tick(label).getAttribute("x"), -200)
    .matrixTransform(tick(label).getScreenCTM())
  return [place("0").x, place("1").x, place("0").y]
})()"""

WATCH_WHEEL = """void (window.wasPrevented = new Promise(resolve => addEventListener(
  "wheel", event => setTimeout(() => resolve(event.defaultPrevented)), { once: true })))"""


class Tab:
    def __init__(self, browser):
        self.browser, self.last_id, self.session = browser, 0, {}
        target = self.call("Target.createTarget", url="about:blank")
        self.session = self.call("Target.attachToTarget", flatten=True, **target)

    def call(self, method, **params):
        self.last_id += 1
        request = {"id": self.last_id, "method": method, "params": params, **self.session}
        self.browser.stdin.write(json.dumps(request).encode() + b"\0")
        self.browser.stdin.flush()
        while (reply := self.receive()).get("id") != self.last_id:
            pass
        assert "result" in reply, reply
        return reply["result"]

    def receive(self):
        message = bytearray()
        while (byte := self.browser.stdout.read(1)) != b"\0":
            assert byte, "Chromium has stopped"
            message += byte
        return json.loads(message)

    def evaluate(self, script):
        options = {"awaitPromise": True, "returnByValue": True}
        reply = self.call("Runtime.evaluate", expression=script, **options)
        assert "exceptionDetails" not in reply, reply
        return reply["result"].get("value")


@contextlib.contextmanager
def open_site():
    chromium = shutil.which("chromium") or shutil.which("google-chrome")
    assert chromium, "this test needs Chromium on the PATH"
    handler = functools.partial(http.server.SimpleHTTPRequestHandler, directory=os.environ["SITE"])
    server = http.server.ThreadingHTTPServer(("127.0.0.1", 0), handler)
    threading.Thread(target=server.serve_forever, daemon=True).start()

    with tempfile.TemporaryDirectory(ignore_cleanup_errors=True) as profile:
        flags = ["--headless", "--remote-debugging-pipe", "--disable-background-networking"]
        flags += ["--window-size=1280,800", f"--user-data-dir={profile}"]

        # Root can't have Chromium's sandbox, so Stet's own page tests go without it there too.
        if os.geteuid() == 0:
            flags.append("--no-sandbox")

        # Chromium reads its requests from file 3, and writes its replies to file 4.
        command = ["sh", "-c", 'exec "$@" 3<&0 4>&1 >/dev/null', "sh", chromium, *flags]
        with subprocess.Popen(command, stdin=subprocess.PIPE, stdout=subprocess.PIPE) as browser:
            try:
                tab = Tab(browser)
                tab.call("Page.navigate", url=f"http://127.0.0.1:{server.server_port}/")
                yield tab
            finally:
                browser.terminate()


def turn_wheel(tab, key, pixels_down):
    """Turns the wheel over the axis's 0, and returns the factor by which the picture grew."""
    zero, one, y = tab.evaluate(READ_AXIS)
    tab.evaluate(WATCH_WHEEL)
    tab.call(
        "Input.dispatchMouseEvent",
        type="mouseWheel", x=zero, y=y, deltaX=0, deltaY=pixels_down, modifiers=MODIFIERS[key],
    )
    assert tab.evaluate("wasPrevented"), f"{key} with the wheel was left to the browser"
    new_zero, new_one, _ = tab.evaluate(READ_AXIS)
    assert abs(new_zero - zero) < 1, f"the point under the pointer went from {zero} to {new_zero}"
    return (new_one - new_zero) / (one - zero)


signal.signal(signal.SIGALRM, lambda *_: sys.exit("the page didn't answer in time"))
signal.alarm(TIME_LIMIT_SECONDS)
with open_site() as tab:
    for key in MODIFIERS:
        closer, farther = turn_wheel(tab, key, -30), turn_wheel(tab, key, 30)
        assert closer > 1.05, f"{key} with the wheel up scaled the picture by {closer}"
        assert abs(closer * farther - 1) < 0.001, f"{key} with the wheel down didn't undo that"
