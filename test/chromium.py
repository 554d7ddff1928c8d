"""Drives the built page in Chromium, through its debugging pipe, for the scripts beside this."""
import contextlib
import functools
import http.server
import json
import os
import shutil
import signal
import subprocess
import sys
import tempfile
import threading
import time

TIME_LIMIT_SECONDS = 120


class Tab:
    def __init__(self, browser, home):
        self.browser, self.home, self.last_id, self.session = browser, home, 0, {}
        target = self.call("Target.createTarget", url="about:blank")
        self.session = self.call("Target.attachToTarget", flatten=True, **target)

    def call(self, method, **params):
        reply = self.send(method, **params)
        assert "result" in reply, reply
        return reply["result"]

    def send(self, method, **params):
        self.last_id += 1
        request = {"id": self.last_id, "method": method, "params": params, **self.session}
        self.browser.stdin.write(json.dumps(request).encode() + b"\0")
        self.browser.stdin.flush()
        while (reply := self.receive()).get("id") != self.last_id:
            pass
        return reply

    def receive(self):
        message = bytearray()
        while (byte := self.browser.stdout.read(1)) != b"\0":
            assert byte, "Chromium has stopped"
            message += byte
        return json.loads(message)

    def evaluate(self, script, **options):
        options.update(awaitPromise=True, returnByValue=True)
        reply = self.call("Runtime.evaluate", expression=script, **options)
        assert "exceptionDetails" not in reply, reply
        return reply["result"].get("value")

    def load(self, method, **params):
        """Makes a call that leads to another document, and waits until that has been drawn."""
        before = self.evaluate("performance.timeOrigin")
        self.call(method, **params)
        is_drawn = f"performance.timeOrigin != {before} && !!document.querySelector('input')"
        while True:
            # A question that's asked as the old document goes gets an error.
            reply = self.send("Runtime.evaluate", expression=is_drawn)
            if "result" in reply and reply["result"]["result"].get("value"):
                return
            time.sleep(0.02)

    def visit(self, query):
        self.load("Page.navigate", url=f"{self.home}?{query}")

    def next_frame(self):
        """Waits until the page has been painted."""
        self.evaluate("new Promise(resolve => requestAnimationFrame(() => setTimeout(resolve)))")

    def click(self, label, waits=True):
        """Clicks a button, with a person's rights to the clipboard. A burst doesn't wait."""
        script = f"""[...document.querySelectorAll("button")]
          .find(button => button.textContent.trim() == "{label}").click()"""
        self.evaluate(script, userGesture=True)
        if waits:
            self.next_frame()

    def type(self, label, text, waits=True):
        """Replaces what's in a field."""
        self.evaluate(f"""document.querySelector("[aria-label='{label}']").select()""")
        self.call("Input.insertText", text=str(text))
        if waits:
            self.next_frame()

    def fields(self):
        """Returns what's in all the fields, with spaces between them."""
        script = """[...document.querySelectorAll("input")].map(field => field.value)"""
        return " ".join(self.evaluate(script))

    def go(self, way):
        """Goes "back" or "forward" to another step of the same document."""
        self.evaluate(f"""new Promise(resolve => {{
          const drawn = () => requestAnimationFrame(() => resolve())
          addEventListener("popstate", drawn, {{ once: true }})
          history.{way}()
        }})""")


@contextlib.contextmanager
def open_site():
    """Gives a Tab in which the page has been drawn."""
    signal.signal(signal.SIGALRM, lambda *_: sys.exit("the page didn't answer in time"))
    signal.alarm(TIME_LIMIT_SECONDS)
    chromium = shutil.which("chromium") or shutil.which("google-chrome")
    assert chromium, "this test needs Chromium on the PATH"
    handler = functools.partial(http.server.SimpleHTTPRequestHandler, directory=os.environ["SITE"])
    server = http.server.ThreadingHTTPServer(("127.0.0.1", 0), handler)
    threading.Thread(target=server.serve_forever, daemon=True).start()

    with tempfile.TemporaryDirectory(ignore_cleanup_errors=True) as profile:
        flags = ["--headless", "--remote-debugging-pipe", "--disable-background-networking"]
        flags += ["--window-size=1280,800", f"--user-data-dir={profile}"]

        # Root can't have Chromium's sandbox, so Stet's own page tests go without it there too.
        if os.geteuid() == 0:
            flags.append("--no-sandbox")

        # Chromium reads its requests from file 3, and writes its replies to file 4.
        command = ["sh", "-c", 'exec "$@" 3<&0 4>&1 >/dev/null', "sh", chromium, *flags]
        with subprocess.Popen(command, stdin=subprocess.PIPE, stdout=subprocess.PIPE) as browser:
            try:
                tab = Tab(browser, home=f"http://127.0.0.1:{server.server_port}/")
                tab.load("Page.navigate", url=tab.home)
                yield tab
            finally:
                browser.terminate()
