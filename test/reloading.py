#!/usr/bin/env python3
"""In the built page, a reload or Back and Forward keeps the fields, past any limit on the address.

Chromium ignores an address's changes after 200 in ten seconds, and the router puts them off after
some fifty. Stet's test tabs show neither, so this drives Chromium through its debugging pipe.
"""
import time

from chromium import open_site

READ_FIELDS = """[...document.querySelectorAll("input")].map(field => field.value).join(" ")"""


def type_a_burst():
    for number in range(300):
        tab.evaluate("""document.querySelector("input").select()""")
        tab.call("Input.insertText", text=str(number))


def click_a_burst():
    for _ in range(70):
        tab.evaluate("""document.querySelector(".examples button:last-child").click()""")


def reload():
    tab.load("Page.reload")


def go(way):
    tab.evaluate(f"""new Promise(resolve => {{
      addEventListener("popstate", () => requestAnimationFrame(() => resolve()), {{ once: true }})
      history.{way}()
    }})""")


def back_and_forward():
    go("back")
    go("forward")


def leave_and_return():
    tab.load("Page.navigate", url=f"{tab.home}?f=1_0_163")
    history = tab.call("Page.getNavigationHistory")
    tab.load("Page.navigateToHistoryEntry", entryId=history["entries"][-2]["id"])


with open_site() as tab:
    for burst in [type_a_burst, click_a_burst]:
        for interruption in [reload, back_and_forward, leave_and_return]:
            tab.load("Page.navigate", url=f"{tab.home}?f=2_1_3")
            tab.evaluate("""document.querySelector(".examples button").click()""")
            burst()
            seen = tab.evaluate(READ_FIELDS)
            interruption()
            fields = tab.evaluate(READ_FIELDS)
            assert fields == seen, f"{burst.__name__}, {interruption.__name__}: {fields} for {seen}"

    # When the router catches up, the step before mustn't be left with the fields of the last one.
    click_a_burst()
    seen = tab.evaluate(READ_FIELDS)
    while seen.replace(" ", "_") not in tab.evaluate("location.search"):
        time.sleep(0.1)
    addresses = tab.evaluate("navigation.entries().map(entry => entry.url)")
    go("back")
    fields = tab.evaluate(READ_FIELDS)
    assert f"f={fields.replace(' ', '_')}&" in addresses[-2], f"{fields} at {addresses[-2]}"

    # A link that takes the place of this step is opened as it was given.
    type_a_burst()
    tab.load("Runtime.evaluate", expression="location.replace('?f=1_0_163')")
    assert tab.evaluate(READ_FIELDS) == "1 0 163", tab.evaluate(READ_FIELDS)
