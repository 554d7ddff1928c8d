#!/usr/bin/env python3
"""In the built page, only the mouse's left button picks a tile.

Stet's test tabs have no middle button, so this drives Chromium through its debugging pipe.
"""
from chromium import open_site

# Gives the place on the screen that's well above the axis's −1.
READ_PLACE = """(() => {
  const tick = [...document.querySelectorAll(".axis text")].find(text => text.textContent == "−1")
  const { x, y } = new DOMPoint(tick.getAttribute("x"), -320).matrixTransform(tick.getScreenCTM())
  return { x, y }
})()"""


def use_mouse(event, **details):
    tab.call("Input.dispatchMouseEvent", type=event, **place, **details)
    tab.next_frame()


with open_site() as tab:
    place = tab.evaluate(READ_PLACE)
    for button, expected in [("right", "24 -67 47"), ("middle", "24 -67 47"), ("left", "2 5 6")]:
        use_mouse("mouseMoved")
        offer = tab.evaluate("""document.querySelector("#offer").textContent""")
        assert offer == "Click for (2, 5, 6)", offer
        use_mouse("mousePressed", button=button, clickCount=1)
        use_mouse("mouseReleased", button=button, clickCount=1)
        assert tab.fields() == expected, f"the {button} button made f {tab.fields()}"
