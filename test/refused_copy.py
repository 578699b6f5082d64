#!/usr/bin/env python3
"""Checks that a link is shown if the browser won't copy it, which a page test can't arrange."""
from support import chromium
from support.samples import NEAR_WAY, PORCH_LINK

site = chromium.serve()
with chromium.open_on_a_phone(f"{site}?from=chat") as tab:
    tab.evaluate("""navigator.clipboard.writeText = async () => { throw new Error('refused') }
      document.execCommand = () => false""")
    tab.tap_on(*NEAR_WAY)
    tab.wait_for("Challenge a friend")
    tab.click("Challenge a friend")
    tab.wait_for("The browser wouldn't copy the link.")
    selected = tab.evaluate("""(({ value, selectionStart, selectionEnd }) =>
      value.slice(selectionStart, selectionEnd))(document.activeElement)""")
    assert selected == site + PORCH_LINK, selected
    assert "Link copied" not in tab.evaluate("document.body.innerText")
    tab.click("Done")
    assert tab.evaluate("document.querySelector('dialog') == null")
