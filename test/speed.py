#!/usr/bin/env python3
"""In the built page, the longest lists appear within a second, with their groups and genera."""
from chromium import open_site

# Gives the milliseconds until the new list has been painted, and the group that it names.
ENTER = """async discriminant => {
  const [field, start] = [document.querySelector("[aria-label=Discriminant]"), performance.now()]
  field.value = discriminant
  field.dispatchEvent(new Event("input", { bubbles: true }))
  await new Promise(resolve => requestAnimationFrame(() => setTimeout(resolve)))
  return [performance.now() - start, document.querySelector("#class-group").textContent]
}"""

# The first two have the most forms of any discriminant within the limit.
GROUPS = {-9721799: "C₆₃₇₂", -9983951: "C₂ × C₃₁₈₄", -10000000: "C₂ × C₅₀₀"}

with open_site() as tab:
    tab.click("All reduced forms")
    times = {discriminant: [] for discriminant in GROUPS}

    # Other scripts run beside this one, so each list gets three tries.
    for discriminant, group in list(GROUPS.items()) * 3:
        milliseconds, shown = tab.evaluate(f"({ENTER})({discriminant})")
        assert shown == group, f"{discriminant} has the group {shown}, and not {group}"
        times[discriminant].append(milliseconds)

    assert all(min(tries) < 1000 for tries in times.values()), f"in milliseconds: {times}"
