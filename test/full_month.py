#!/usr/bin/env python3
"""Checks that a fully played month opens, and answers each press, within half a second.

It goes by the time that the page's own thread works, so that a busy machine doesn't fail it.
"""
import json
import time

from support import chromium

# The known walk of each night in January 2026. If one stops earning three flames, that night's hall
# has changed under the people who played it.
WALKS = """
110-335-385-929-1344-866-1484-248 105-754-179-207-1287-247-1485-307-1500-738
100-320-124-712-195-757-319-794-1476-791 112-771-115-303-518-272-1261-267-1490-678
234-176-487-377-1289-921 345-123-318-293-318-757-388-924-862-930
252-505-348-283-376-101-1307-220-1403-245 111-737-781-213-1113-281-1489-612
946-808-1263-474-1407-341-787-474-144-695-131-675 174-244-275-314-576-477-903-688-1074-726-1325-892
252-505-348-283-366-100-1358-108 1193-473-1405-438
252-505-348-284-383-100-1092-125-1344-496-1354-603-1357-750
110-696-136-300-826-177-1045-376-1488-685 135-241-507-919-1053-792-1265-688-1448-678
112-779-233-228-366-186-1215-118-1490-733 110-743-119-313-517-272-1398-253
327-812-739-539-777-564-799-570-1301-570-1499-560-1500-275
234-275-269-309-290-319-1309-471-1498-543-1500-569 100-654-121-332-1068-473-1499-572-1500-631
252-505-347-288-405-103-1382-201-1500-778 251-261-279-195-531-316-1068-473-1498-696-1498-805
100-732-138-313-317-354-1100-359-1499-581 110-758-419-155-1439-742 251-260-316-103-1416-102
112-677-233-226-536-274-1482-592 100-350-1137-862-1438-335
100-275-214-823-236-838-1242-879-1324-771-1500-516 170-810-531-767-674-713-1460-409
100-341-513-919-1074-919-1500-345 604-886-840-547-1080-181
""".split()


def best(walk):
    """The first corner is repeated, to make the 500 that a link allows."""
    numbers = [int(part) for part in walk.split("-")]
    marks = [{"x": x, "y": y} for x, y in zip(numbers[::2], numbers[1::2])]
    return {"length": 0, "draft": {"marks": marks[:1] * (500 - len(marks)) + marks}}


def seconds_worked(tab):
    metrics = tab.call("Performance.getMetrics")["metrics"]
    return next(it["value"] for it in metrics if it["name"] == "TaskDuration")


def press(tab, label, answer):
    before = seconds_worked(tab)
    tab.click(label)
    tab.wait_for(answer)
    seconds = seconds_worked(tab) - before
    print(f"{label}: {seconds:.3f} s")
    assert seconds < 0.5


site = chromium.serve()
with chromium.open_on_a_phone(site) as tab:
    bests = {f"The Hall of 2026-01-{i + 1:02}": best(walk) for i, walk in enumerate(WALKS)}
    tab.evaluate(f"localStorage.records = {json.dumps(json.dumps({'bests': bests}))}")
    tab.visit(f"{site}?night=2026-01-01", "Your best")
    tab.call("Performance.enable", timeDomain="threadTicks")
    press(tab, "Nights", "January 2026")
    press(tab, "Next month", "February 2026")
    press(tab, "Previous month", "January 2026")
    press(tab, "January 31, 2026", "The Hall of 2026-01-31")
    press(tab, "Nights", "January 2026")
    while tab.evaluate("document.querySelectorAll('.month .flames').length") < 31:
        time.sleep(0.1)

    assert tab.evaluate("document.querySelectorAll('.month .is-lit').length") == 3 * 31
    press(tab, "January 15, 2026", "The Hall of 2026-01-15")
    press(tab, "Nights", "January 2026")

    # Switching works a walk out again, and this one has 500 corners.
    tab.visit(f"{site}?night=2026-01-01", "Bring it back")
    tab.click("Bring it back")
    tab.wait_for("Complete, and")
    press(tab, "Short candle", "Complete, and")
    assert tab.is_short()
