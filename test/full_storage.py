#!/usr/bin/env python3
"""Checks what a new best costs in storage that's full to the character.

In a built site, saving the bests also writes a key of Stet's own, which a page test doesn't show.
"""
from support import chromium

LINK = "?hall=1&walk=0-541-384-794-260-1400-660"
LONG_WAY = [(760, 520), (760, 220), (760, 620), (1400, 620)]
WARNING = "Your changes couldn't be saved on this device."

# Chromium holds this many characters, keys included.
CAPACITY = 5_242_880


def stored(tab):
    return tab.evaluate("(({ filler, ...rest }) => rest)(localStorage)")


def size(entries):
    return sum(len(key) + len(text) for key, text in entries.items())


def fill(tab, room=0):
    length = CAPACITY - len("filler") - size(stored(tab)) - room
    tab.evaluate(f"void (localStorage.filler = 'x'.repeat({length}))")


def has_saved_the_best(tab):
    """The page has to warn just when it hasn't."""
    tab.expect("#walked, #best", "18.92 m | Your best: 18.92 m")
    is_saved = '"The Porch":{"length":189' in stored(tab).get("records", "")
    assert is_saved != (WARNING in tab.evaluate("document.body.innerText"))
    return is_saved


def a_first_best_by_switching(tab):
    tab.click("Short candle")
    tab.click_on(*LONG_WAY)
    tab.visit(f"{site}?hall=1", "To beat")
    fill(tab)
    tab.click("Short candle")
    is_saved = has_saved_the_best(tab)
    tab.reload()
    tab.expect("#best", "Your best: 18.92 m")
    if not is_saved:
        tab.expect("#to-beat, #walked", "To beat: 13.52 m | 18.92 m")


def a_first_best_by_a_click(tab):
    tab.click_on(*LONG_WAY[:3])
    tab.visit(f"{site}?hall=1", "To beat")
    fill(tab)
    tab.click_on(LONG_WAY[3])
    is_saved = has_saved_the_best(tab)
    tab.reload()
    if is_saved:
        tab.expect("#best", "Your best: 18.92 m")
    else:
        tab.expect("#to-beat, #walked", "To beat: 13.52 m | 13.20 m")


site = chromium.serve()
for check in [a_first_best_by_switching, a_first_best_by_a_click]:
    with chromium.open_on_a_desktop(site + LINK) as tab:
        check(tab)
