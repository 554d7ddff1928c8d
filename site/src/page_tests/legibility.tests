// A figure that's partly hidden can be read as another.
import test_tabs { BrowserTab, css, wait }

import ./helpers/driving { open, open_sized }
import ./helpers/reading { tick_at }

with test_tabs

fn is_in_picture(tab: BrowserTab, selector: Str) -> Bool {
  picture = tab.bounding_box(css("#plane"))
  tab.bounding_boxes(css(selector)).all(
    box => picture.x <= box.x
      and box.x + box.width <= picture.x + picture.width
      and picture.y <= box.y
      and box.y + box.height <= picture.y + picture.height
  )
}

fn is_clear_of_buttons(tab: BrowserTab, selector: Str) -> Bool {
  buttons = tab.bounding_boxes(css(".zoom button"))
  tab.bounding_boxes(css(selector)).all(box => not buttons.any(button => button.overlaps(box)))
}

test "g's caption isn't cut off when its root is on the axis" {
  expect is_in_picture(open_sized(1280, 900, "topic=compare&g=164376_-144259_31651"), ".caption")
}

test "on a phone, the buttons don't cover the caption of a high root" {
  expect is_clear_of_buttons(open_sized(360, 900, "f=1_0_1000"), ".caption")
}

test "five digits fit their field on a small phone" {
  expect not open_sized(320, 900, "f=88888_1_1").overflows_horizontally(css("input"))
}

test "every field shows all of a coefficient of any length" {
  set_time_limit(120s)
  tab = open_sized(each(320, 360, 1280), 900, "")
  for length in 1..=10 {
    tab.type("a of f", "8".repeat(length))
    expect not tab.overflows_horizontally(css("input"))
  }
}

test "all four tabs show in full, side by side" {
  set_time_limit(120s)
  tab = open_sized(1280, 900, "topic=compose")
  for width in [320, 360, 390, 441, 700, 768, 850] {
    tab.resize(width, 900)
    expect not tab.overflows_horizontally(css("html, [role=tablist], [role=tab]"))
    boxes = tab.bounding_boxes(css("[role=tab]"))
    for at in 1..4 {
      expect boxes[at - 1].x + boxes[at - 1].width + 8.0 <= boxes[at].x
    }
  }
}

test "the longest composition fits a small phone" {
  tab = open_sized(320, 900, "topic=compose&f=287399746_191122611_31774430&g=1776_1771_1810")
  expect not tab.overflows_horizontally(css("html, .card, .remark, dd"))
}

fn expect_legible(tab: BrowserTab, selector: Str) {
  expect is_in_picture(tab, selector)
  expect is_clear_of_buttons(tab, selector)
}

test "at every step, the captions show in full" {
  set_time_limit(120s)
  tab = open_sized(each(320, 700, 1280), 900, "")
  for forms in [
    "f=1000000000_-1999999999_1000000000&g=1_63245_1000000000",
    "f=1_-20_122&g=1000_-21_1",
    "f=7_-40_100&g=24_-67_47",
  ] {
    tab.visit("/?topic=compare&{forms}")
    loop {
      expect_legible(tab, ".caption")
      if tab.is_disabled("Next") { break }
      tab.press("right")
      wait(2s)
    }
  }
}

test "the longest offer, and the caption of a listed form, show in full" {
  set_time_limit(120s)
  tab = open_sized(each(320, 700, 1000), 900, "f=999999999_7_1000000000")
  tab.point_at(css("#plane"), tick_at(tab, "0"), 100)
  expect_legible(tab, "#offer")
  tab.visit("/?topic=census&d=-10000000")
  tab.click("Show (1, 0, 2500000)")
  wait(3s)
  expect_legible(tab, ".caption")
}

fn expect_captions_apart(tab: BrowserTab) {
  captions = tab.bounding_boxes(css(".caption"))
  labels = tab.bounding_boxes(css(".axis text"))
  for at, caption in captions {
    expect not labels.any(label => label.overlaps(caption))
    expect not captions[..at].any(other => other.overlaps(caption))
  }
}

// An SVG is painted in order, and of all these only the captions have text.
fn expect_captions_on_top(tab: BrowserTab) {
  painted = tab.texts(css(".occupied, .hop, .stop, .halo, .disc, .caption"))
  expect painted.has("") and painted == painted.sorted_by(text => not text.is_empty())
}

fn expect_letter_shows(tab: BrowserTab, name: Str) {
  letter = tab.bounding_box(css(".form-{name} .letter"))
  covers = tab.bounding_boxes(css(".marker:not(.form-{name}) .disc, .caption"))
  expect not covers.any(cover => cover.overlaps(letter))
}

test "g's caption stays off the axis labels when its root is on the axis" {
  expect_captions_apart(
    open_sized(each(1280, 390), 900, "topic=compare&g=433494437_535828592_165580141")
  )
}

fn play_opening_pair() -> BrowserTab {
  tab = open_sized(each(1280, 390), 900, "topic=compare")
  tab.click("Play")
  wait(7s)
  expect tab.texts(css(".caption")) == ["(2, 1, 3)", "(2, 1, 3)"]
  tab
}

test "at the end of the opening pair, no route is drawn over a caption" {
  set_time_limit(120s)
  expect_captions_on_top(play_opening_pair())
}

test "at the end of the opening pair, both letters show" {
  set_time_limit(120s)
  tab = play_opening_pair()
  for name in ["f", "g"] { expect_letter_shows(tab, name) }
}

fn expect_uncrowded(tab: BrowserTab, names: [Str]) {
  expect_legible(tab, ".caption")
  expect_captions_apart(tab)
  expect_captions_on_top(tab)
  for name in names { expect_letter_shows(tab, name) }
}

test "all through every hop, nothing covers a caption, a label or a letter" {
  set_time_limit(3m)
  forms = each(
    "f=24_-67_47&g=9_25_18",
    "f=1000000000_-1999999999_1000000000&g=1000000000_-1999999999_1000000000",
    "f=1000_-21_1&g=999_25_1",
    "f=1_0_1000&g=1_2_950",
  )

  tab = open_sized(each(390, 1280), 900, "topic=compare&{forms}")
  expect_uncrowded(tab, ["f", "g"])
  tab.click("Play")
  while tab.is_visible("Pause") {
    wait(600ms)
    expect_uncrowded(tab, ["f", "g"])
  }
}

test "a listed form's marker and caption keep clear of f's" {
  set_time_limit(120s)
  tab = open_sized(each(390, 1280), 900, "topic=census&f=10_9_14")
  for form in ["(1, 1, 120)", "(2, −1, 60)", "(5, 1, 24)"] {
    tab.click("Show {form}")
    wait(2s)
    expect_uncrowded(tab, ["f"])
  }
}

fn expect_three_letters(tab: BrowserTab) {
  expect tab.texts(css(".letter")) == ["f", "g", "F"]
  expect_legible(tab, ".letter")
  expect_uncrowded(tab, ["f", "g", "F"])
}

test "in Compose, all three letters can be read where roots are shared" {
  set_time_limit(120s)
  tab = open_sized(each(390, 1280), 900, "")
  for forms in ["f=2_-2_3&g=3_2_2", "f=1_0_2500000&g=1_0_2500000", "f=2_1_3&g=1_1_6"] {
    tab.visit("/?topic=compose&{forms}")
    expect_three_letters(tab)
  }
}

test "in Compose, they can be read all through every hop, even in a close-up" {
  set_time_limit(3m)
  forms = each("f=3_2_5&g=2_0_7", "f=1783_1753_1794&g=1776_1771_1810")
  tab = open_sized(each(390, 1280), 900, "topic=compose&{forms}")
  tab.click("Play")
  while tab.is_visible("Pause") {
    expect_three_letters(tab)
    wait(800ms)
  }

  expect_three_letters(tab)
}

test "every topic fits a phone, even with the longest numbers" {
  tab = open("/?f=1000000000_-1999999999_1000000000&g=999999999_7_1000000000&d=-999479")
  tab.resize(360, 740)
  for topic in ["Reduce", "Compare", "Compose", "All reduced forms"] {
    tab.click(topic)
    expect not tab.overflows_horizontally(css("html"))
  }
}
