#!/usr/bin/env python3
"""In the built page, Back undoes each click, even straight after a burst of keys and clicks.

Browsers limit how often an address may change, so the router puts changes off when there are many.
Stet's test tabs don't show that, so this drives Chromium through its debugging pipe.
"""
from chromium import open_site

with open_site() as tab:
    for number in range(100, 200):
        tab.type("a of f", number, waits=False)

    start = tab.evaluate("history.length")
    for clicks, label in enumerate(["On the wall", "On the arc"] * 8, start=1):
        tab.click(label, waits=False)
        steps = tab.evaluate("history.length") - start
        assert steps == clicks, f"{clicks} clicks made {steps} steps"

    for expected in ["2 -2 3", "2 -1 2"] * 7 + ["2 -2 3", "199 -67 47"]:
        tab.go("back")
        fields = tab.fields()
        assert fields == expected, f"Back gave {fields}, and not {expected}"
