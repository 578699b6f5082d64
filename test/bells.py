#!/usr/bin/env python3
"""Checks which bells ring, and when, which a page test can't hear."""
from support import chromium
from support.samples import LONG_WAY

LISTEN = """window.tones = []
  const { start } = OscillatorNode.prototype
  OscillatorNode.prototype.start = function (time) {
    tones.push(Math.round(this.frequency.value))
    start.call(this, time)
  }"""

# These are in hertz.
GLINTS = [330, 370, 415, 494]
FINISH = [330, 494, 659, 831, 1319]
BURNT_OUT = [123]


def expect_bells(tab, walked, wanted):
    """Once the bearer has walked so far. Each bell is two tones: its note, and then an overtone."""
    tab.expect("#walked", walked)
    tab.next_frame()
    heard = tab.evaluate("tones.splice(0)")[::2]
    assert heard == wanted, f"expected {wanted}, but heard {heard}"


site = chromium.serve()
with chromium.open_on_a_desktop(f"{site}?hall=1") as tab:
    tab.call("Page.enable")
    tab.call("Page.addScriptToEvaluateOnNewDocument", source=LISTEN, runImmediately=True)
    tab.click_on(*LONG_WAY)
    expect_bells(tab, "18.92 m", GLINTS + FINISH)
    tab.click("The Crypt")
    tab.click("The Porch")
    expect_bells(tab, "18.92 m", [])
    tab.press("s")
    expect_bells(tab, "17.60 m", BURNT_OUT)
    tab.press("s")
    expect_bells(tab, "18.92 m", GLINTS[3:] + FINISH)
    tab.reload()
    expect_bells(tab, "18.92 m", [])
    tab.press("m")
    tab.click("Watch again")
    assert tab.text_of("#walked") != "18.92 m"
    expect_bells(tab, "18.92 m", [])
