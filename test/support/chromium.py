"""Serves the built site, and drives Chromium on it, for what a page test can't do."""
import contextlib
import functools
import http.server
import json
import os
import shutil
import signal
import subprocess
import sys
import tempfile
import threading
import time


def button(label):
    """The code that finds a button, or the label of a switch."""
    return f"""[...document.querySelectorAll('button, label')]
      .find(it => (it.ariaLabel ?? it.textContent) == {json.dumps(label)})"""


class Tab:
    """Speaks Chromium's DevTools protocol, whose messages are JSON and end in a zero byte."""

    def __init__(self, chromium):
        self.chromium, self.session = chromium, {}
        target = self.call("Target.createTarget", url="about:blank")
        self.session = self.call("Target.attachToTarget", **target, flatten=True)

    def call(self, method, **params):
        reply = self.reply_to(method, **params)
        assert "error" not in reply, reply
        return reply["result"]

    def reply_to(self, method, **params):
        request = {"id": 1, "method": method, "params": params, **self.session}
        self.chromium.stdin.write(json.dumps(request).encode() + b"\0")
        self.chromium.stdin.flush()
        while True:
            reply = json.loads(b"".join(iter(self.next_byte, b"\0")))
            if "id" in reply:
                return reply

    def next_byte(self):
        return self.chromium.stdout.read(1) or sys.exit("Chromium has stopped")

    def evaluate(self, code):
        reply = self.call("Runtime.evaluate", expression=code, returnByValue=True,
                          awaitPromise=True)
        assert "exceptionDetails" not in reply, reply
        return reply["result"].get("value")

    def wait_for(self, text):
        while not self.evaluate(f"document.body?.innerText.includes({json.dumps(text)})"):
            time.sleep(0.1)

    def expect(self, selector, text):
        """Waits for what the selector matches to read as given, since the bearer may be walking."""
        deadline = time.monotonic() + 20
        while (shown := self.text_of(selector)) != text:
            assert time.monotonic() < deadline, f"expected {text!r}, but it shows {shown!r}"
            time.sleep(0.05)

    def text_of(self, selector):
        return self.evaluate(f"""[...document.querySelectorAll({json.dumps(selector)})]
          .map(it => it.textContent).join(' | ')""")

    def visit(self, address, text):
        self.load("Page.navigate", url=address)
        self.wait_for(text)

    def reload(self):
        self.load("Page.reload")
        self.wait_for("Glints")

    def load(self, method, **params):
        left = self.evaluate("performance.timeOrigin")
        self.call(method, **params)
        self.wait_to_arrive(f"performance.timeOrigin != {left}")

    def wait_to_arrive(self, condition):
        """Chromium answers with an error if it's asked just as one page gives way to the next."""
        while True:
            reply = self.reply_to("Runtime.evaluate", expression=condition)
            if "error" not in reply and reply["result"]["result"].get("value"):
                return

            time.sleep(0.05)

    def go(self, steps):
        """Presses Back for -1 and Forward for 1, unless the game has no page that way."""
        history = self.call("Page.getNavigationHistory")
        index, entries = history["currentIndex"] + steps, history["entries"]
        if index == len(entries) or entries[index]["url"] == "about:blank":
            return

        self.call("Page.navigateToHistoryEntry", entryId=entries[index]["id"])

        # The page's own count leaves out the blank page that the tab began with.
        self.wait_to_arrive(f"navigation.currentEntry?.index == {index - 1}")
        self.wait_for("Glints")
        self.next_frame()

    def next_frame(self):
        self.evaluate("new Promise(done => requestAnimationFrame(() => setTimeout(done)))")

    def click(self, label):
        self.evaluate(f"{button(label)}.click()")
        self.next_frame()

    def press(self, key):
        self.call("Input.dispatchKeyEvent", type="keyDown", key=key)
        self.next_frame()

    def is_short(self):
        return self.evaluate("document.querySelector('[role=switch]').checked")

    def is_pressed(self, label):
        return self.evaluate(f"{button(label)}.ariaPressed") == "true"

    def is_disabled(self, label):
        return self.evaluate(f"{button(label)}.disabled")

    def plan(self):
        return self.evaluate("document.querySelector('#plan').getBoundingClientRect().toJSON()")

    def pixel(self, x, y):
        """Finds a place in the plan's centimeters. The plan is turned if its canvas is tall."""
        box = self.plan()
        width, height = box["width"], box["height"]
        right, down = (y - 520, 800 - x) if height > width else (x - 800, y - 520)
        scale = min(max(width, height) / 1600, min(width, height) / 1040)
        return {"x": box["x"] + width / 2 + right * scale, "y": box["y"] + height / 2 + down * scale}

    def tap_on(self, *places):
        for x, y in places:
            self.call("Input.dispatchTouchEvent", type="touchStart", touchPoints=[self.pixel(x, y)])
            self.call("Input.dispatchTouchEvent", type="touchEnd", touchPoints=[])

    def mouse(self, event, place):
        self.call("Input.dispatchMouseEvent", type=event, button="left", **self.pixel(*place))

    def click_on(self, *places):
        for place in places:
            self.mouse("mousePressed", place)
            self.mouse("mouseReleased", place)


class QuietHandler(http.server.SimpleHTTPRequestHandler):
    def log_message(self, *_):
        pass


def serve():
    """Returns the site's address. The script is ended if it's still running after five minutes."""
    signal.signal(signal.SIGALRM, lambda *_: sys.exit("The page never showed what was waited for"))
    signal.alarm(300)
    handler = functools.partial(QuietHandler, directory=os.environ["SITE"])
    server = http.server.ThreadingHTTPServer(("127.0.0.1", 0), handler)
    threading.Thread(target=server.serve_forever, daemon=True).start()
    return f"http://127.0.0.1:{server.server_port}/"


@contextlib.contextmanager
def open_blank_tab(*flags):
    program = (os.environ.get("CHROME") or os.environ.get("CHROME_PATH")
               or shutil.which("chromium") or shutil.which("google-chrome")
               or sys.exit("This needs Chromium"))
    with tempfile.TemporaryDirectory(ignore_cleanup_errors=True) as profile:
        # Chromium reads its requests from descriptor 3, and replies on 4.
        chromium = subprocess.Popen(
            ["sh", "-c", 'exec "$@" 3<&0 4>&1 >/dev/null 2>&1', "sh", program, "--headless",
             "--no-sandbox", "--disable-gpu", "--disable-background-networking",
             "--remote-debugging-pipe", f"--user-data-dir={profile}", *flags],
            stdin=subprocess.PIPE, stdout=subprocess.PIPE)
        try:
            yield Tab(chromium)
        finally:
            chromium.terminate()
            chromium.wait()


@contextlib.contextmanager
def open_on_a_phone(address):
    with open_blank_tab() as tab:
        tab.call("Emulation.setDeviceMetricsOverride",
                 width=390, height=800, deviceScaleFactor=1, mobile=True)
        tab.call("Emulation.setTouchEmulationEnabled", enabled=True)
        tab.visit(address, "Glints")
        yield tab


@contextlib.contextmanager
def open_on_a_desktop(address, *flags):
    with open_blank_tab(*flags) as tab:
        tab.call("Emulation.setDeviceMetricsOverride",
                 width=1280, height=800, deviceScaleFactor=1, mobile=False)
        tab.visit(address, "Glints")
        yield tab
