// The browser's Back undoes a click that replaced what was in the fields.
import test_tabs { BrowserTab, css, wait }

import ./helpers/driving { click_tile, enter, open }
import ./helpers/reading { fields_of, fields_of_both, text_of, topic_of }

with test_tabs

test "Back brings back a form that was typed a moment before an example" {
  tab = open_after_another("")
  enter(tab, "f", 31, 24, 5)
  tab.click("On the arc")
  tab.click("On the arc")
  tab.back()
  expect fields_of(tab, "f") == ["31", "24", "5"] and text_of(tab, "#progress") == "Step 0 of 4"
  expect tab.texts(css(".chain .triple")).last() == "(3, −2, 4)"
  tab.forward()
  expect fields_of(tab, "f") == ["2", "-1", "2"]
  tab.back()
  expect_no_step_left(tab)
}

test "one Back restores both forms, even if one was half typed" {
  tab = open("/?topic=compare")
  enter(tab, "f", 31, 24, 5)
  for (field, text) in [("a of g", "7"), ("b of g", "-"), ("c of g", "")] { tab.type(field, text) }
  tab.click("Mirror images")
  tab.back()
  expect fields_of(tab, "f") == ["31", "24", "5"] and fields_of(tab, "g") == ["7", "-", ""]
  expect text_of(tab, ".alert, #verdict") == "Enter a whole number for b."
}

test "one Back undoes Use as f, with its tab and the typed discriminant" {
  tab = open("/?topic=census")
  tab.type("Discriminant", "-47")
  tab.click("Show (3, −1, 4)")
  tab.click("Use as f")
  tab.back()
  expect topic_of(tab) == "All reduced forms"
  expect fields_of(tab, "f") == ["24", "-67", "47"] and tab.value("Discriminant") == "-47"
  expect text_of(tab, "#class-number") == "h(−47) = 5"
}

test "the guide tells of both Backs" {
  guide = text_of(open(), "footer")
  expect guide.contains("the browser's Back undoes") and guide.contains("own Back only steps")
}

// Another page comes before this one, so that a Back too many can be seen.
fn open_after_another(query: Str) -> BrowserTab {
  tab = open("/?f=1_0_163")
  tab.visit("/?{query}")
  tab
}

fn expect_no_step_left(tab: BrowserTab) {
  tab.back()
  expect fields_of(tab, "f") == ["1", "0", "163"]
}

// Returns the open tab, and every field and sentence in all of them.
fn standing(tab: BrowserTab) -> List<Text> {
  topic = topic_of(tab)
  tab.click("Compare")
  forms = fields_of_both(tab) + tab.texts(css(".alert"))
  tab.click("All reduced forms")
  list: List<Text> = [tab.value("Discriminant"), text_of(tab, ".alert, #class-number"), topic]
  tab.click(topic)
  forms + list
}

fn expect_one_step(tab: BrowserTab, change: fn()) {
  before = standing(tab)
  change()
  after = standing(tab)
  expect after != before
  tab.back()
  expect standing(tab) == before
  tab.forward()
  expect standing(tab) == after
  tab.back()
}

test "in each tab, every example is one step, whatever was in the fields" {
  set_time_limit(3m)
  topic = each("reduce", "compare", "compose", "census")
  tab = open_after_another("topic={topic}&f=%2B31_24_5%20&{each("g=7_-_%255F&d=", "g=7&d=4%0A7")}")
  examples = tab.texts(css(".examples button"))
  expect examples.size >= 4
  for example in examples { expect_one_step(tab, () => tab.click(example)) }
  expect_no_step_left(tab)
}

test "each use of a listed form is one step" {
  set_time_limit(120s)
  tab = open_after_another("topic=census&f=5_&d=-47")
  for button in ["Use as f", "Compare with f", "Compose with f"] {
    tab.click("Show (3, −1, 4)")
    expect_one_step(tab, () => tab.click(button))
  }

  expect_no_step_left(tab)
}

test "each of Compose's buttons is one step, unless it leaves the fields alone" {
  set_time_limit(120s)
  tab = open_after_another("topic=compose&d=-47")
  for button in ["Use product as f", "Inverse of f"] {
    expect_one_step(tab, () => tab.click(button))
  }

  for name in ["f", "g"] { enter(tab, name, 1, 1, 6) }
  for button in ["Use product as f", "Inverse of f"] { tab.click(button) }
  expect_no_step_left(tab)
}

test "a pick of a tile is one step, by click, tap or Enter" {
  set_time_limit(120s)
  tab = open_after_another("topic={each("reduce", "compare")}&d=-47")
  expect_one_step(tab, () => click_tile(tab, 300, 100))
  expect_one_step(tab, () => click_tile(tab, 300, 100, is_touch: true))
  expect_one_step(tab, () => tab.press_in(css(".keys"), "enter"))
  expect_no_step_left(tab)
}

test "an example that only drops the typed discriminant is a step too" {
  tab = open_after_another("d=-47")
  expect_one_step(tab, () => tab.click("Five hops"))
}

test "quick changes by the keyboard are undone one at a time, even after a reload" {
  tab = open_after_another("")
  for at, example in ["On the wall", "On the arc", "Five hops"] {
    tab.type("c of f", "10{at}")
    tab.press_in(example, "enter")
  }

  if each(false, true) { tab.reload() }
  for fields in ["2 -1 102", "2 -2 101", "24 -67 100"] {
    tab.back()
    expect fields_of(tab, "f").join(" ") == fields
  }

  expect_no_step_left(tab)
}

test "Back and Forward leave the reduction paused at step 0, even if the form is the same" {
  tab = open()
  tab.click("On the wall")
  enter(tab, "f", 24, -67, each(47, 48))
  for is_back in [true, false] {
    tab.click("Play")
    wait(1.5s)
    expect text_of(tab, "#progress").starts_with("Step 1")
    if is_back { tab.back() } else { tab.forward() }
    wait(3s)
    expect text_of(tab, "#progress").starts_with("Step 0") and tab.is_visible("Play")
  }
}

test "whatever leaves the fields alone adds no step, and nor does typing" {
  set_time_limit(120s)
  tab = open_after_another("")
  enter(tab, "f", 2, 1, 3)
  tab.click("Compare")
  enter(tab, "g", 2, 1, 3)
  tab.click("All reduced forms")
  tab.type("Discriminant", "-23")
  for button in ["Same as f", "Show (2, 1, 3)", "Compare with f", "All reduced forms", "Use as f"] {
    tab.click(button)
  }

  enter(tab, "f", 24, -67, 47)
  for button in ["Five hops", "Next", "Back", "Play", "Zoom in", "Follow the root", "Show all"] {
    tab.click(button)
  }

  expect_no_step_left(tab)
}
