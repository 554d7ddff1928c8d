#!/usr/bin/env python3
"""In the built page, the steps and the axis labels can be read, with or without forced colors.

Stet's test tabs can't force colors, so this drives Chromium through its debugging pipe. It measures
what was painted, since forced colors paint things that no style names.
"""
import itertools

from chromium import open_site

LEAST_CONTRAST = 4.5

# At this many pixels to a CSS pixel, even a thin stroke reaches its full color.
WINDOW = {"width": 1280, "height": 900, "deviceScaleFactor": 2, "mobile": False}

# Gives a function from a box to the luminance of each pixel in it, as WCAG defines that.
READ_PICTURE = """async png => {
  const bytes = Uint8Array.from(atob(png), letter => letter.charCodeAt(0))
  const picture = await createImageBitmap(new Blob([bytes]))
  const canvas = new OffscreenCanvas(picture.width, picture.height)
  const pen = canvas.getContext("2d", { willReadFrequently: true })
  pen.drawImage(picture, 0, 0)
  const linear = byte => byte <= 10 ? byte / 3294.6 : ((byte / 255 + 0.055) / 1.055) ** 2.4
  return ({ x, y, width, height }) => {
    const bytes = pen.getImageData(...[x, y, width, height].map(n => n * devicePixelRatio)).data
    return Array.from({ length: bytes.length / 4 }, (_, at) => [0.2126, 0.7152, 0.0722]
      .reduce((sum, weight, part) => sum + weight * linear(bytes[4 * at + part]), 0))
  }
}"""

CONTRAST = "(one, other) => (Math.max(one, other) + 0.05) / (Math.min(one, other) + 0.05)"

# Gives each match's text, and the contrast of its ink with the commonest color behind it.
READ_TEXTS = """(selector, luminances, contrast) =>
  [...document.querySelectorAll(selector)].map(element => {
    const range = document.createRange()
    range.selectNodeContents(element)
    const shades = [...Map.groupBy(luminances(range.getBoundingClientRect()), shade => shade)]
    const [[ground]] = shades.sort((one, other) => other[1].length - one[1].length)
    return [element.textContent, Math.max(...shades.map(([shade]) => contrast(shade, ground)))]
  })"""

# Gives, for each current step, the share of its pixels that differ starkly from the picture before.
READ_MARKS = """(before, now, contrast) =>
  [...document.querySelectorAll(".chain [aria-current]")].map(step => {
    const box = step.getBoundingClientRect()
    const [was, is] = [before(box), now(box)]
    return is.filter((shade, at) => contrast(shade, was[at]) >= 3).length / is.length
  })"""

ALL_TEXTS = ".chain :is(small, .triple, .matrix span), .axis text, #polynomial"

# Between them, these make a first step, a middle one and a last one current.
STEP_COUNTS = {
    "topic=reduce&f=4_-3_2": 3,
    "topic=compare&f=2_5_6&g=2_-3_4": 2,
    "topic=compose&f=2_1_3&g=1_1_6": 1,
    "topic=census": 0,
}

CURRENT_FIGURES = ".chain [aria-current] :is(.triple, .matrix span)"


def open_topic(query, scheme, forced_colors):
    media = {"prefers-color-scheme": scheme, "forced-colors": forced_colors}
    media["prefers-reduced-motion"] = "reduce"
    features = [{"name": name, "value": value} for name, value in media.items()]
    tab.call("Emulation.setEmulatedMedia", features=features)
    tab.visit(query)


def click_next():
    tab.evaluate("""(async () => {
      const step = () => document.querySelector("#progress").textContent
      const before = step()
      const buttons = [...document.querySelectorAll("button")]
      buttons.find(button => button.innerText.includes("Next")).click()
      while (step() == before) { await new Promise(requestAnimationFrame) }
    })()""")


def take_picture():
    """Names it `now` in the page, and the one before it `before`."""
    tab.evaluate("new Promise(requestAnimationFrame)")
    tab.evaluate("Promise.allSettled(document.getAnimations().map(it => it.finished))")
    png = tab.call("Page.captureScreenshot", optimizeForSpeed=True)["data"]
    keep = "read => { window.before = window.now; window.now = read }"
    tab.evaluate(f"({READ_PICTURE})('{png}').then({keep})")


def read(selector, where):
    """Returns the texts that match, each of which has to be legible in the picture `now`."""
    texts = tab.evaluate(f"({READ_TEXTS})('{selector}', now, {CONTRAST})")
    faint = [(text, round(contrast, 2)) for text, contrast in texts if contrast < LEAST_CONTRAST]
    assert texts and not faint, f"{where}: these are too faint: {faint}"
    return [text for text, _ in texts]


with open_site() as tab:
    tab.call("Emulation.setDeviceMetricsOverride", **WINDOW)
    for scheme in ["light", "dark"]:
        for topic, figures in {
            "compare": "(24, −19, 4) 1 1 0 1 (9, 7, 2) 1 −1 0 1",
            "reduce": "(24, −19, 4) 1 1 0 1",
            "compose": "(2, 3, 4) 0 −1 1 0",
        }.items():
            where = f"{topic}, {scheme}, forced"
            open_topic(f"topic={topic}", scheme, "active")
            click_next()
            take_picture()
            assert " ".join(read(CURRENT_FIGURES, where)) == figures, where
            read(".axis text", where)

    themes = itertools.product(["light", "dark"], ["active", "none"])
    for (scheme, forced_colors), (query, steps) in itertools.product(themes, STEP_COUNTS.items()):
        where = f"{query}, {scheme}, forced colors {forced_colors}"
        open_topic(query, scheme, forced_colors)
        take_picture()
        read(ALL_TEXTS, where)
        for step in range(1, steps):
            tab.evaluate(f"document.querySelectorAll('.chain button')[{step}].click()")
            take_picture()
            read(ALL_TEXTS, where)
            if forced_colors == "active":
                marks = tab.evaluate(f"({READ_MARKS})(before, now, {CONTRAST})")
                assert marks and min(marks) > 0.05, f"{where}: the step doesn't stand out: {marks}"
