#!/usr/bin/env python3
"""Checks Back and Forward between pages, with the back/forward cache, which a page test lacks."""
from support import chromium

PORCH_LINK = "?hall=1&walk=0-541-384-794-260-1400-660"
APSE_LINK = "?hall=4&walk=1-114-272-354-917-563-876-1064-690-1437-619"
BACK, FORWARD = -1, 1


def is_short(tab):
    return tab.evaluate("document.querySelector('[role=switch]').checked")


def the_walk_and_the_rival_are_the_latest(tab):
    tab.click_on((300, 500))
    tab.expect("#walked", "1.62 m")
    tab.evaluate("window.isFirstPage = true")
    tab.visit(site + PORCH_LINK, "To beat")
    tab.click_on((760, 520), (760, 220), (760, 620))
    tab.go(BACK)
    assert tab.evaluate("window.isFirstPage"), "the page didn't come from the cache"
    tab.expect("#to-beat, #lit, #walked", "To beat: 13.52 m | 3 of 4 | 13.22 m")
    tab.click_on((1400, 620))
    for step in [tab.next_frame, lambda: tab.go(FORWARD), tab.reload]:
        step()
        tab.expect("#lit, #walked, #best", "4 of 4 | 18.94 m | Your best: 18.94 m")
        assert tab.evaluate("document.querySelectorAll('nav .is-lit').length") == 1


def the_switch_is_as_it_was_last_set(tab):
    tab.visit(site + APSE_LINK, "To beat")
    tab.click("Short candle")
    tab.go(BACK)
    tab.expect("h2, #wax-left", "The Porch | 17.60 m")
    assert is_short(tab)
    tab.click("Short candle")
    tab.go(FORWARD)
    tab.expect("h2, #wax-left", "The Apse | 27.00 m")
    assert not is_short(tab)


def a_drag_that_was_left_in_hand_saves_over_nothing(tab):
    tab.mouse("mousePressed", (340, 520))
    tab.visit(site + PORCH_LINK, "To beat")
    tab.mouse("mouseReleased", (340, 520))
    tab.click_on((640, 520))
    tab.go(BACK)
    tab.expect("#walked", "5.00 m")

    # This page never heard the button lift, and the keys have to work all the same.
    for key in ["ArrowDown", "Enter"]:
        tab.call("Input.dispatchKeyEvent", type="keyDown", key=key)

    tab.expect("#walked", "5.20 m")


site = chromium.serve()
for check in [the_walk_and_the_rival_are_the_latest, the_switch_is_as_it_was_last_set,
              a_drag_that_was_left_in_hand_saves_over_nothing]:
    with chromium.open_on_a_desktop(f"{site}?hall=1") as tab:
        check(tab)
