#!/usr/bin/env python3
"""Ctrl or Command with the wheel zooms the built page's picture about the pointer.

A trackpad's pinch arrives the same way. Stet's test tabs can't hold a key while the wheel turns, so
this drives Chromium through its debugging pipe.
"""
from chromium import open_site

MODIFIERS = {"Ctrl": 2, "Command": 4}

# Gives the screen's x for the axis's 0 and 1, and a y in the picture, once they've been drawn.
READ_AXIS = """(async () => {
  const tick = label => [...document.querySelectorAll(".axis text")]
    .find(text => text.textContent == label)
  do { await new Promise(requestAnimationFrame) } while (!tick("0") || !tick("1"))
  const place = label => new DOMPoint(tick(label).getAttribute("x"), -200)
    .matrixTransform(tick(label).getScreenCTM())
  return [place("0").x, place("1").x, place("0").y]
})()"""

WATCH_WHEEL = """void (window.wasPrevented = new Promise(resolve => addEventListener(
  "wheel", event => setTimeout(() => resolve(event.defaultPrevented)), { once: true })))"""


def turn_wheel(tab, key, pixels_down):
    """Turns the wheel over the axis's 0, and returns the factor by which the picture grew."""
    zero, one, y = tab.evaluate(READ_AXIS)
    tab.evaluate(WATCH_WHEEL)
    tab.call(
        "Input.dispatchMouseEvent",
        type="mouseWheel", x=zero, y=y, deltaX=0, deltaY=pixels_down, modifiers=MODIFIERS[key],
    )
    assert tab.evaluate("wasPrevented"), f"{key} with the wheel was left to the browser"
    new_zero, new_one, _ = tab.evaluate(READ_AXIS)
    assert abs(new_zero - zero) < 1, f"the point under the pointer went from {zero} to {new_zero}"
    return (new_one - new_zero) / (one - zero)


with open_site() as tab:
    for key in MODIFIERS:
        closer, farther = turn_wheel(tab, key, -30), turn_wheel(tab, key, 30)
        assert closer > 1.05, f"{key} with the wheel up scaled the picture by {closer}"
        assert abs(closer * farther - 1) < 0.001, f"{key} with the wheel down didn't undo that"
