#!/usr/bin/env python3
"""Checks Back and Forward between pages, with the back/forward cache, which a page test lacks."""
import random

from support import chromium
from support.samples import APSE_LINK, KNOWN_WAY, LONG_LINK, LONG_WAY, PORCH_LINK

RIVALS = {PORCH_LINK: "13.52", LONG_LINK: "18.92", APSE_LINK: "20.65"}
BACK, FORWARD = -1, 1

# Each hall's name and how far its door is from the plan's left side.
HALLS = {"?hall=1": ("The Porch", 140), "?hall=4": ("The Apse", 130)}


def the_walk_and_the_rival_are_the_latest(tab):
    tab.click_on((300, 500))
    tab.expect("#walked", "1.62 m")
    tab.evaluate("window.isFirstPage = true")
    tab.visit(site + PORCH_LINK, "To beat")
    tab.click_on(*LONG_WAY[:3])
    tab.go(BACK)
    assert tab.evaluate("window.isFirstPage"), "the page didn't come from the cache"
    tab.expect("#to-beat, #lit, #walked", "To beat: 13.52 m | 3 of 4 | 13.22 m")
    tab.click_on(LONG_WAY[3])
    for step in [tab.next_frame, lambda: tab.go(FORWARD), tab.reload]:
        step()
        tab.expect("#lit, #walked, #best", "4 of 4 | 18.94 m | Your best: 18.94 m")
        assert tab.evaluate("document.querySelectorAll('nav .is-lit').length") == 1


def the_switch_is_as_it_was_last_set(tab):
    tab.visit(site + APSE_LINK, "To beat")
    tab.click("Short candle")
    tab.go(BACK)
    tab.expect("h2, #wax-left", "The Porch | 17.60 m")
    assert tab.is_short()
    tab.click("Short candle")
    tab.go(FORWARD)
    tab.expect("h2, #wax-left", "The Apse | 27.00 m")
    assert not tab.is_short()


def a_drag_that_was_left_in_hand_saves_over_nothing(tab):
    tab.mouse("mousePressed", (340, 520))
    tab.visit(site + PORCH_LINK, "To beat")
    tab.mouse("mouseReleased", (340, 520))
    tab.click_on((640, 520))
    tab.go(BACK)
    tab.expect("#walked", "5.00 m")

    # This page never heard the button lift, and the keys have to work all the same.
    for key in ["ArrowDown", "Enter"]:
        tab.press(key)

    tab.expect("#walked", "5.20 m")


def a_cached_page_starts_as_a_loaded_one_does(tab):
    tab.visit(site + PORCH_LINK, "To beat")
    tab.click_on((640, 520))
    tab.click("Known walk")
    assert tab.is_pressed("Known walk") and not tab.is_disabled("Undo")
    tab.click("Watch theirs")
    tab.evaluate("window.isWatchingPage = true")
    tab.visit(f"{site}?hall=3", "The Crypt")
    tab.go(BACK)
    assert tab.evaluate("window.isWatchingPage"), "the page didn't come from the cache"
    tab.expect("h2, #to-beat, .progress, #walked", "The Porch | To beat: 13.52 m"
               " | 2 patches still dark. Walk into a gold wedge. | 5.00 m")
    assert not tab.is_pressed("Known walk") and tab.is_disabled("Undo")


def a_cached_page_keeps_its_hall_and_forgets_a_bad_link(tab):
    """By the time that it's returned to, this link would open the Baptistery."""
    tab.visit(f"{site}?hall=9", "That link names no hall.")
    tab.visit(f"{site}?hall=1", "The Porch")
    tab.click_on(*KNOWN_WAY)
    tab.go(BACK)
    tab.expect("h2, .progress", "The Porch | Complete, and as short as the known walk.")


def no_way_of_moving_loses_anything(tab, rng):
    """Takes steps at random. The model knows nothing of pages: each hall has one walk and rival."""
    walks, rivals, short = dict.fromkeys(HALLS, 0), {}, False
    address = hall = "?hall=1"
    for _ in range(120):
        step = rng.choices(
            ["walk", "switch", "dismiss", "choose", "open", "reload", "back", "forward"],
            [4, 2, 1, 2, 4, 1, 5, 3])[0]
        print(step, "at", address)
        if step == "walk":
            walks[hall] += 30
            tab.click_on((HALLS[hall][1] + walks[hall], 520))
        elif step == "switch":
            short = not short
            tab.click("Short candle")
        elif step == "dismiss" and rivals.pop(hall, None):
            tab.click("Dismiss")
        elif step == "choose":
            tab.click(HALLS[rng.choice([*HALLS])][0])
        elif step == "open":
            tab.visit(site + rng.choice([*HALLS, *RIVALS]), "Glints")
        elif step == "reload":
            tab.reload()
        elif step in ["back", "forward"]:
            tab.go(BACK if step == "back" else FORWARD)

        address = tab.evaluate("location.search")
        hall = address.partition("&")[0]
        if step in ["open", "reload"] and address in RIVALS:
            rivals[hall] = RIVALS[address]

        to_beat = f"To beat: {rivals[hall]} m | " if hall in rivals else ""
        tab.expect("h2, #to-beat, #walked", f"{HALLS[hall][0]} | {to_beat}{walks[hall] / 100:.2f} m")
        assert tab.is_short() == short


site = chromium.serve()
for check in [the_walk_and_the_rival_are_the_latest, the_switch_is_as_it_was_last_set,
              a_drag_that_was_left_in_hand_saves_over_nothing,
              a_cached_page_starts_as_a_loaded_one_does,
              a_cached_page_keeps_its_hall_and_forgets_a_bad_link]:
    with chromium.open_on_a_desktop(f"{site}?hall=1") as tab:
        check(tab)

# A browser lets go of a cached page after some minutes, and Back then has to load it.
for seed, flags in enumerate([[], ["--disable-back-forward-cache"]]):
    with chromium.open_on_a_desktop(f"{site}?hall=1", *flags) as tab:
        no_way_of_moving_loses_anything(tab, random.Random(seed))
