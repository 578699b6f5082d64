#!/usr/bin/env python3
"""Checks the built site on a phone with text at 150%.

A page test can't set the size of text, so this drives Chromium itself. It leaves a picture of each
screen in tmp/screenshots.
"""
import base64
import contextlib
import functools
import http.server
import json
import os
import pathlib
import shutil
import signal
import subprocess
import sys
import tempfile
import threading
import time

# Lists what's wrong with the layout. Words are measured by themselves, since they can spill out of
# a box that fits.
FAULTS = """(() => {
  const page = document.documentElement, faults = [], pieces = []
  const top = document.querySelector('dialog') ?? document.querySelector('.page')
  for (const node of top.querySelectorAll('button, canvas, svg, .candle')) {
    const name = node.ariaLabel || node.textContent || node.tagName
    pieces.push({ node, name, box: node.getBoundingClientRect() })
  }

  const texts = document.createTreeWalker(top, NodeFilter.SHOW_TEXT), range = new Range()
  for (let node; node = texts.nextNode();) {
    // Some words are only there for screen readers.
    if (node.parentElement.getBoundingClientRect().width <= 1) continue
    range.selectNode(node)
    for (const box of range.getClientRects()) pieces.push({ node, name: node.data, box })
  }

  const isInside = (a, b) => a.left > b.left - 0.5 && a.right < b.right + 0.5
    && a.top > b.top - 0.5 && a.bottom < b.bottom + 0.5
  const overlap = (a, b) => Math.min(a.right, b.right) - Math.max(a.left, b.left) > 0.5
    && Math.min(a.bottom, b.bottom) - Math.max(a.top, b.top) > 0.5
  pieces.forEach(({ node, name, box }, i) => {
    if (box.width == 0) return
    if (box.left < 0 || box.right > page.clientWidth) faults.push(`${name} runs off the side`)
    const button = node.parentElement.closest('button')
    if (button && !isInside(box, button.getBoundingClientRect())) faults.push(`${name} spills`)
    for (const other of pieces.slice(0, i)) {
      if (other.node.contains(node) || !overlap(box, other.box)) continue
      faults.push(`${name} overlaps ${other.name}`)
    }
  })

  if ([page, top].some(it => it.scrollWidth > it.clientWidth)) faults.push('it scrolls sideways')
  const { width, height } = document.querySelector('#plan').getBoundingClientRect()
  const length = Math.min(Math.max(width, height), Math.min(width, height) * 1600 / 1040)
  if (length < 240) faults.push(`the plan is ${length} pixels long`)
  return faults
})()"""


class Tab:
    """Speaks Chromium's DevTools protocol, whose messages are JSON and end in a zero byte."""

    def __init__(self, chromium):
        self.chromium, self.session = chromium, {}
        target = self.call("Target.createTarget", url="about:blank")
        self.session = self.call("Target.attachToTarget", **target, flatten=True)

    def call(self, method, **params):
        request = {"id": 1, "method": method, "params": params, **self.session}
        self.chromium.stdin.write(json.dumps(request).encode() + b"\0")
        self.chromium.stdin.flush()
        while True:
            reply = json.loads(b"".join(iter(self.next_byte, b"\0")))
            if "id" in reply:
                assert "error" not in reply, reply
                return reply["result"]

    def next_byte(self):
        return self.chromium.stdout.read(1) or sys.exit("Chromium has stopped")

    def evaluate(self, code):
        reply = self.call("Runtime.evaluate", expression=code, returnByValue=True,
                          awaitPromise=True)
        assert "exceptionDetails" not in reply, reply
        return reply["result"].get("value")

    def wait_for(self, text):
        while not self.evaluate(f"document.body?.innerText.includes({json.dumps(text)})"):
            time.sleep(0.1)

    def click(self, label):
        self.evaluate(f"""[...document.querySelectorAll('button')]
          .find(it => (it.ariaLabel ?? it.textContent) == {json.dumps(label)}).click()""")
        self.evaluate("new Promise(done => requestAnimationFrame(() => setTimeout(done)))")

    def plan(self):
        return self.evaluate("document.querySelector('#plan').getBoundingClientRect().toJSON()")

    def tap(self, x, y):
        """Taps a place in the plan's centimeters. The plan is turned if its canvas is tall."""
        box = self.plan()
        width, height = box["width"], box["height"]
        right, down = (y - 520, 800 - x) if height > width else (x - 800, y - 520)
        scale = min(max(width, height) / 1600, min(width, height) / 1040)
        at = {"x": box["x"] + width / 2 + right * scale, "y": box["y"] + height / 2 + down * scale}
        self.call("Input.dispatchTouchEvent", type="touchStart", touchPoints=[at])
        self.call("Input.dispatchTouchEvent", type="touchEnd", touchPoints=[])

    def check(self, screen):
        picture = pathlib.Path(f"tmp/screenshots/{screen}.png")
        picture.parent.mkdir(parents=True, exist_ok=True)
        picture.write_bytes(base64.b64decode(self.call("Page.captureScreenshot")["data"]))
        return [f"{screen}: {fault}" for fault in self.evaluate(FAULTS)]


class QuietHandler(http.server.SimpleHTTPRequestHandler):
    def log_message(self, *_):
        pass


@contextlib.contextmanager
def open_on_a_phone(address, way):
    program = (os.environ.get("CHROME") or os.environ.get("CHROME_PATH")
               or shutil.which("chromium") or shutil.which("google-chrome")
               or sys.exit("This needs Chromium"))
    with tempfile.TemporaryDirectory(ignore_cleanup_errors=True) as profile:
        # Chromium reads its requests from descriptor 3, and replies on 4.
        chromium = subprocess.Popen(
            ["sh", "-c", 'exec "$@" 3<&0 4>&1 >/dev/null 2>&1', "sh", program, "--headless",
             "--no-sandbox", "--disable-gpu", "--disable-background-networking",
             "--remote-debugging-pipe", f"--user-data-dir={profile}"],
            stdin=subprocess.PIPE, stdout=subprocess.PIPE)
        try:
            tab = Tab(chromium)
            tab.call("Emulation.setDeviceMetricsOverride",
                     width=390, height=800, deviceScaleFactor=1, mobile=True)
            tab.call("Emulation.setTouchEmulationEnabled", enabled=True)
            tab.call("Page.navigate", url=address)
            tab.wait_for("0 of 4")

            # Media queries follow the browser's setting, but not a reader's own style.
            if way == "setting":
                tab.call("Page.setFontSizes", fontSizes={"standard": 24})
            else:
                tab.evaluate("document.documentElement.style.fontSize = '150%'")

            assert tab.evaluate("getComputedStyle(document.documentElement).fontSize") == "24px"
            yield tab
        finally:
            chromium.terminate()
            chromium.wait()


def screens(tab):
    """Goes through every hall, button and long line, and yields a name for each screen."""
    yield "start"
    plan = tab.plan()
    for place in [(1140, 520), (240, 380), (1140, 420)]:
        tab.tap(*place)

    tab.wait_for("The candle is out")
    yield "burnt out"
    tab.click("Start over")
    for place in [(541, 384), (794, 260), (1400, 660)]:
        tab.tap(*place)

    tab.wait_for("Complete, and")
    tab.wait_for("8.48 m")
    tab.wait_for("Watch again")
    yield "complete"
    assert tab.plan() == plan, "the plan has moved under the finger"
    tab.click("Start over")
    tab.wait_for("Bring it back")
    yield "best"
    for hall in ["Tonight's hall", "The Baptistery", "The Crypt", "The Apse", "The Nave",
                 "The Rotunda", "The Cistern", "The Throne Room"]:
        tab.click(hall)
        yield hall

    tab.click("Known walk")
    for place in [(520, 520), (1098, 723), (1359, 647), (1376, 519), (1354, 423), (1098, 317),
                  (927, 221), (776, 221), (476, 218), (245, 258)]:
        tab.tap(*place)

    tab.wait_for("12 of 12")
    tab.wait_for("Play tonight's")
    yield "last"
    tab.click("How to play")
    tab.wait_for("Back to the hall")
    yield "help"


def main():
    signal.signal(signal.SIGALRM, lambda *_: sys.exit("The page never showed what was waited for"))
    signal.alarm(300)
    handler = functools.partial(QuietHandler, directory=os.environ["SITE"])
    server = http.server.ThreadingHTTPServer(("127.0.0.1", 0), handler)
    threading.Thread(target=server.serve_forever, daemon=True).start()
    faults = []
    for way in ["setting", "style"]:
        with open_on_a_phone(f"http://127.0.0.1:{server.server_port}/", way) as tab:
            for screen in screens(tab):
                faults += tab.check(f"{way}-{screen}")

    sys.exit("\n".join(faults) or 0)


if __name__ == "__main__":
    main()
