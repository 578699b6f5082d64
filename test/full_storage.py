#!/usr/bin/env python3
"""Checks what a new best costs in storage that's full to the character.

In a built site, saving the bests also writes a key of Stet's own, which a page test doesn't show.
"""
import json
import random

from support import chromium
from support.samples import BAPTISTERY_WAY, KNOWN_WAY, LONG_WAY, PORCH_LINK

WARNING = "Your changes couldn't be saved on this device."

# Chromium holds this many characters, keys included.
CAPACITY = 5_242_880


def stored(tab):
    return tab.evaluate("(({ filler, ...rest }) => rest)(localStorage)")


def size(entries):
    return sum(len(key) + len(text) for key, text in entries.items())


def fill(tab, room=0):
    length = CAPACITY - len("filler") - size(stored(tab)) - room
    tab.evaluate(f"void (localStorage.filler = 'x'.repeat({length}))")


def has_saved_the_best(tab):
    """The page has to warn just when it hasn't."""
    tab.expect("#walked, #best", "18.92 m | Your best: 18.92 m")
    is_saved = '"The Porch":{"length":189' in stored(tab).get("records", "")
    assert is_saved != (WARNING in tab.evaluate("document.body.innerText"))
    return is_saved


def a_first_best_by_switching(tab):
    tab.click("Short candle")
    tab.click_on(*LONG_WAY)
    tab.visit(f"{site}?hall=1", "To beat")
    fill(tab)
    tab.click("Short candle")
    is_saved = has_saved_the_best(tab)
    tab.reload()
    tab.expect("#best", "Your best: 18.92 m")
    if not is_saved:
        tab.expect("#to-beat, #walked", "To beat: 13.52 m | 18.92 m")


def a_first_best_by_a_click(tab):
    tab.click_on(*LONG_WAY[:3])
    tab.visit(f"{site}?hall=1", "To beat")
    fill(tab)
    tab.click_on(LONG_WAY[3])
    is_saved = has_saved_the_best(tab)
    tab.reload()
    if is_saved:
        tab.expect("#best", "Your best: 18.92 m")
    else:
        tab.expect("#to-beat, #walked", "To beat: 13.52 m | 13.20 m")


def a_second_best_takes_the_room_of_two_walks(tab):
    tab.click("The Baptistery")
    tab.click_on(*BAPTISTERY_WAY)
    tab.click("The Porch")
    tab.press("s")
    tab.press("m")
    tab.click_on(*KNOWN_WAY[:2])
    fill(tab)
    tab.click_on(KNOWN_WAY[2])
    tab.expect("#walked, #best", "13.51 m | Your best: 13.51 m")
    assert "couldn't be saved" not in tab.evaluate("document.body.innerText")
    tab.reload()
    tab.expect("#walked, #best", "0.00 m | Your best: 13.51 m")
    tab.click("The Baptistery")
    tab.expect("#walked, #best", "0.00 m | Your best: 16.43 m")
    assert tab.is_short() and tab.is_pressed("Mute")


def draft(marks):
    return json.dumps({"seat": 0, "marks": [{"x": x, "y": y} for x, y in marks]}, separators=",:")


def drawn_storage(rng):
    """Some walks and rivals, and bests that are missing, sound, damaged or not even JSON."""
    baptistery = draft(BAPTISTERY_WAY)
    bests = '{"bests":{"The Baptistery":{"length":16421,"draft":' + baptistery + "}}}"
    entries = {"records": rng.choice([None, None, bests, bests.replace("570", "-70"), bests[:-1]])}
    for key in ["walk/The Nave", "rival/The Nave", "rival/The Porch"]:
        entries[key] = rng.choice([None, draft([(200, 520)] * rng.randrange(1, 4))])

    return {key: text for key, text in entries.items() if text}


def only_a_saved_best_takes_room(tab, rng):
    """Returns whether the best was saved."""
    way, room = rng.choice(["click", "switch", "return"]), rng.choice([0, rng.randrange(300)])
    entries = drawn_storage(rng) | {
        "walk/The Apse": draft([(430, 520)]),
        "walk/The Porch": draft(LONG_WAY[:3] if way == "click" else LONG_WAY),
    } | ({"candle": "short"} if way == "switch" else {})
    print(way, room, entries)
    tab.evaluate(f"localStorage.clear(); void Object.assign(localStorage, {json.dumps(entries)})")
    fill(tab, room)

    # There may be no room for this change, and then the Apse's earlier walk has to stay.
    tab.visit(f"{site}?hall=4", "The Apse")
    tab.click_on((530, 520))
    before = stored(tab)
    tab.click("The Porch")
    if way == "click":
        tab.click_on(LONG_WAY[3])
    elif way == "switch":
        tab.click("Short candle")

    is_saved = has_saved_the_best(tab)
    after = stored(tab)
    room_left = CAPACITY - size(after) - tab.evaluate("('filler' + localStorage.filler).length")
    for key, text in before.items():
        may_be = [text, draft(LONG_WAY)] if key == "walk/The Porch" else [text]
        if key.startswith(("walk/", "rival/")) and after.get(key) not in may_be:
            assert is_saved, f"{key} is lost, and the best isn't saved"
            assert size({key: text}) > room_left, f"{key} is lost, though there's room for it"

    assert is_saved or after.get("records") == before.get("records")
    return is_saved


site = chromium.serve()
for check in [a_first_best_by_switching, a_first_best_by_a_click]:
    with chromium.open_on_a_desktop(site + PORCH_LINK) as tab:
        check(tab)

with chromium.open_on_a_desktop(f"{site}?hall=1") as tab:
    a_second_best_takes_the_room_of_two_walks(tab)

with chromium.open_on_a_desktop(site) as tab:
    outcomes = [only_a_saved_best_takes_room(tab, random.Random(seed)) for seed in range(30)]
    assert 5 < sum(outcomes) < 25, "both outcomes have to be tried"
