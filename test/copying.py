#!/usr/bin/env python3
"""In the built page, Copy list reaches the real clipboard, and says so when the browser refuses.

Stet's test tabs always allow copying, so this drives Chromium through its debugging pipe.
"""
import time

from chromium import open_site

REFUSAL = "The browser didn't allow copying."

CLIPBOARD_PERMISSIONS = ["clipboardReadWrite", "clipboardSanitizedWrite"]

NOTICE = """document.querySelector("#copy-notice")"""

# Makes the browser's answer wait, as it does while it asks for permission.
HOLD_ANSWERS = """void (navigator.clipboard.writeText =
  () => new Promise(resolve => { window.allowCopy = resolve }))"""


def notice():
    return tab.evaluate(f"{NOTICE}.textContent")


def copy_list():
    tab.click("Copy list")
    while not notice():
        tab.next_frame()
    return notice()


def allow_late():
    tab.evaluate("allowCopy()")
    tab.next_frame()


with open_site() as tab:
    tab.call("Emulation.setFocusEmulationEnabled", enabled=True)
    tab.click("All reduced forms")

    # No list has more than these 6,372 forms, of which two are their own mirror images.
    tab.call("Browser.grantPermissions", permissions=CLIPBOARD_PERMISSIONS)
    tab.type("Discriminant", -9721799)
    seconds = []
    for _ in range(3):
        start = time.monotonic()
        assert copy_list() == "Copied", notice()
        seconds.append(time.monotonic() - start)
    assert min(seconds) < 1, f"in seconds: {seconds}"
    heading, *entries = tab.evaluate("navigator.clipboard.readText()").split("\n")
    assert heading == "D = −9721799, h = 6372, class group C₆₃₇₂", heading
    assert len(entries) == 3187 and sum("±" in entry for entry in entries) == 3185, len(entries)

    # Granting nothing denies everything.
    tab.call("Browser.grantPermissions", permissions=[])
    tab.type("Discriminant", -56)
    assert copy_list() == REFUSAL, notice()
    assert "Copied" not in tab.evaluate("document.body.innerText")
    phone = {"width": 320, "height": 800, "deviceScaleFactor": 1, "mobile": False}
    tab.call("Emulation.setDeviceMetricsOverride", **phone)
    tab.next_frame()
    assert tab.evaluate(f"""{NOTICE}.getBoundingClientRect().right
      < {NOTICE}.closest(".card").getBoundingClientRect().right"""), "the refusal sticks out"
    tab.click("Reduce")
    assert REFUSAL not in tab.evaluate("document.body.innerText")
    tab.click("All reduced forms")
    assert notice() == "", notice()

    # Each copy empties the notice first, so that a screen reader hears the next.
    tab.evaluate(HOLD_ANSWERS)
    for _ in range(2):
        tab.click("Copy list")
        assert notice() == "", notice()
        allow_late()
        assert notice() == "Copied", notice()

    tab.click("Copy list")
    tab.type("Discriminant", -84)
    allow_late()
    assert notice() == "", "an answer about the last list was shown beside this one"

    # A page that's served by plain http has no navigator.clipboard, and copies in an older way.
    tab.call("Browser.grantPermissions", permissions=CLIPBOARD_PERMISSIONS)
    tab.evaluate("window.kept = navigator.clipboard; delete Navigator.prototype.clipboard")
    tab.evaluate(f"{NOTICE}.previousElementSibling.focus()")
    assert copy_list() == "Copied", notice()
    assert tab.evaluate("document.activeElement.textContent") == "Copy list"
    copied = tab.evaluate("kept.readText()").split("\n")
    assert copied[0] == "D = −84, h = 4, class group C₂ × C₂" and len(copied) == 5, copied
