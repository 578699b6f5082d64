#!/usr/bin/env python3
"""Checks the built site on a phone with text at 150%.

A page test can't set the size of text, so this drives Chromium itself. It leaves a picture of each
screen in tmp/screenshots.
"""
import base64
import pathlib
import sys

from support import chromium
from support.samples import NEAR_WAY, PORCH_LINK

# Lists what's wrong with the layout. Words are measured by themselves, since they can spill out of
# a box that fits.
FAULTS = """(() => {
  const page = document.documentElement, faults = [], pieces = []
  const top = document.querySelector('dialog') ?? document.querySelector('.page')
  for (const node of top.querySelectorAll('button, input, canvas, svg, .candle')) {
    const name = node.ariaLabel || node.textContent || node.tagName
    pieces.push({ node, name, box: node.getBoundingClientRect() })
  }

  const texts = document.createTreeWalker(top, NodeFilter.SHOW_TEXT), range = new Range()
  for (let node; node = texts.nextNode();) {
    // Some words are only there for screen readers.
    if (node.parentElement.getBoundingClientRect().width <= 1) continue
    range.selectNode(node)
    for (const box of range.getClientRects()) pieces.push({ node, name: node.data, box })
  }

  const isInside = (a, b) => a.left > b.left - 0.5 && a.right < b.right + 0.5
    && a.top > b.top - 0.5 && a.bottom < b.bottom + 0.5
  const overlap = (a, b) => Math.min(a.right, b.right) - Math.max(a.left, b.left) > 0.5
    && Math.min(a.bottom, b.bottom) - Math.max(a.top, b.top) > 0.5
  pieces.forEach(({ node, name, box }, i) => {
    if (box.width == 0) return
    if (box.left < 0 || box.right > page.clientWidth) faults.push(`${name} runs off the side`)
    const button = node.parentElement.closest('button')
    if (button && !isInside(box, button.getBoundingClientRect())) faults.push(`${name} spills`)
    for (const other of pieces.slice(0, i)) {
      if (other.node.contains(node) || !overlap(box, other.box)) continue
      faults.push(`${name} overlaps ${other.name}`)
    }
  })

  if ([page, top].some(it => it.scrollWidth > it.clientWidth)) faults.push('it scrolls sideways')
  const { width, height } = document.querySelector('#plan').getBoundingClientRect()
  const length = Math.min(Math.max(width, height), Math.min(width, height) * 1600 / 1040)
  for (const node of document.querySelectorAll('#to-beat, .onward button, dialog.calendar')) {
    if (node.getBoundingClientRect().bottom > innerHeight) faults.push(`${node.textContent} is below`)
  }

  if (length < 240) faults.push(`the plan is ${length} pixels long`)
  return faults
})()"""


def check(tab, screen):
    picture = pathlib.Path(f"tmp/screenshots/{screen}.png")
    picture.parent.mkdir(parents=True, exist_ok=True)
    picture.write_bytes(base64.b64decode(tab.call("Page.captureScreenshot")["data"]))
    return [f"{screen}: {fault}" for fault in tab.evaluate(FAULTS)]


def enlarge(tab, way):
    # Media queries follow the browser's setting, but not a reader's own style.
    if way == "setting":
        tab.call("Page.setFontSizes", fontSizes={"standard": 24})
    else:
        tab.evaluate("document.documentElement.style.fontSize = '150%'")

    assert tab.evaluate("getComputedStyle(document.documentElement).fontSize") == "24px"


def screens(tab, site, way):
    """Goes through every hall, button and long line, and yields a name for each screen."""
    yield "start"
    plan = tab.plan()
    tab.tap_on((1140, 520), (240, 380), (1140, 420))
    tab.wait_for("The candle is out")
    yield "burnt out"
    tab.click("Short candle")
    tab.wait_for("The short candle is out")
    yield "short candle"
    assert tab.plan() == plan, "the plan has moved under the finger"
    tab.click("Short candle")
    tab.click("Start over")
    tab.tap_on(*NEAR_WAY)
    tab.wait_for("Complete, and")
    tab.wait_for("8.48 m")
    tab.wait_for("Watch again")
    yield "complete"
    assert tab.plan() == plan, "the plan has moved under the finger"
    tab.click("Start over")
    tab.wait_for("Bring it back")
    yield "best"
    for hall in ["Tonight's hall", "The Baptistery", "The Crypt", "The Apse", "The Nave",
                 "The Rotunda", "The Cistern", "The Throne Room"]:
        tab.click(hall)
        yield hall

    tab.click("Known walk")
    tab.tap_on((520, 520), (1098, 723), (1359, 647), (1376, 519), (1354, 423), (1098, 317),
               (927, 221), (776, 221), (476, 218), (245, 258))
    tab.wait_for("12 of 12")
    tab.wait_for("Play tonight's")
    yield "last"
    tab.click("How to play")
    tab.wait_for("Back to the hall")
    yield "help"
    tab.visit(f"{site}?night=2026-08-31", "The Hall of")
    enlarge(tab, way)
    tab.click("Nights")
    tab.wait_for("August 2026")
    yield "calendar"
    tab.visit(f"{site}?night=2026-01-12&walk=0-1193-473-1405-438", "To beat")
    enlarge(tab, way)
    yield "night's rival"
    tab.visit(site + PORCH_LINK, "To beat")
    enlarge(tab, way)
    yield "rival"
    tab.click("Watch theirs")
    tab.wait_for("Back to mine")
    yield "watching"
    tab.visit(f"{site}?hall=1&walk=0-640-520", "It lights 2 of 4.")
    enlarge(tab, way)
    yield "bad link"


def main():
    site, faults = chromium.serve(), []
    for way in ["setting", "style"]:
        with chromium.open_on_a_phone(site) as tab:
            enlarge(tab, way)
            for screen in screens(tab, site, way):
                faults += check(tab, f"{way}-{screen}")

    sys.exit("\n".join(faults) or 0)


if __name__ == "__main__":
    main()
