#!/usr/bin/env python3
"""In the built page, Back undoes each click, even straight after a burst of keys and clicks.

Browsers limit how often an address may change, so the router puts changes off when there are many.
Stet's test tabs don't show that, so this drives Chromium through its debugging pipe.
"""
from chromium import open_site

WAIT_FOR_PAGE = """(async () => {
  do { await new Promise(requestAnimationFrame) } while (!document.querySelector("input"))
})()"""

READ_FIELDS = """[...document.querySelectorAll("input")].map(field => field.value).join(" ")"""

GO_BACK = """new Promise(resolve => {
  addEventListener("popstate", () => requestAnimationFrame(() => resolve()), { once: true })
  history.back()
})"""


def click(tab, label):
    tab.evaluate(f"""[...document.querySelectorAll("button")]
      .find(button => button.textContent == "{label}").click()""")


with open_site() as tab:
    tab.evaluate(WAIT_FOR_PAGE)
    for number in range(100, 200):
        tab.evaluate("""document.querySelector("input").select()""")
        tab.call("Input.insertText", text=str(number))

    start = tab.evaluate("history.length")
    for clicks, label in enumerate(["On the wall", "On the arc"] * 8, start=1):
        click(tab, label)
        steps = tab.evaluate("history.length") - start
        assert steps == clicks, f"{clicks} clicks made {steps} steps"

    for expected in ["2 -2 3", "2 -1 2"] * 7 + ["2 -2 3", "199 -67 47"]:
        tab.evaluate(GO_BACK)
        fields = tab.evaluate(READ_FIELDS)
        assert fields == expected, f"Back gave {fields}, and not {expected}"
