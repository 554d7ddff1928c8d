#!/usr/bin/env python3
"""In the built page, a reload or Back and Forward keeps the fields, past any limit on the address.

Chromium ignores an address's changes after 200 in ten seconds, and the router puts them off after
some fifty. Stet's test tabs show neither, so this drives Chromium through its debugging pipe.
"""
import time

from chromium import open_site


def type_a_burst():
    for number in range(300):
        tab.type("a of f", number, waits=False)


def click_a_burst():
    for _ in range(70):
        tab.click("Scramble f", waits=False)


def reload():
    tab.load("Page.reload")


def back_and_forward():
    tab.go("back")
    tab.go("forward")


def leave_and_return():
    tab.visit("f=1_0_163")
    history = tab.call("Page.getNavigationHistory")
    tab.load("Page.navigateToHistoryEntry", entryId=history["entries"][-2]["id"])


with open_site() as tab:
    for burst in [type_a_burst, click_a_burst]:
        for interruption in [reload, back_and_forward, leave_and_return]:
            tab.visit("f=2_1_3")
            tab.click("Five hops", waits=False)
            burst()
            seen = tab.fields()
            interruption()
            fields = tab.fields()
            assert fields == seen, f"{burst.__name__}, {interruption.__name__}: {fields} for {seen}"

    # When the router catches up, the step before mustn't be left with the fields of the last one.
    click_a_burst()
    seen = tab.fields()
    while seen.replace(" ", "_") not in tab.evaluate("location.search"):
        time.sleep(0.1)
    addresses = tab.evaluate("navigation.entries().map(entry => entry.url)")
    tab.go("back")
    fields = tab.fields()
    assert f"f={fields.replace(' ', '_')}&" in addresses[-2], f"{fields} at {addresses[-2]}"

    # A link that takes the place of this step is opened as it was given.
    type_a_burst()
    tab.load("Runtime.evaluate", expression="location.replace('?f=1_0_163')")
    assert tab.fields() == "1 0 163", tab.fields()
