// Playing, pausing and stepping through a reduction.
import test_tabs { css, wait }

import ./helpers/driving { enter, open }
import ./helpers/reading { is_marked_at, text_of }

with test_tabs

test "the root stands where each step's form puts it" {
  tab = open()
  for (x, y) in [(1.396, 0.1), (0.396, 0.1), (-2.375, 0.599), (-0.375, 0.599), (0.75, 1.199)] {
    expect is_marked_at(tab, "f", x, y)
    tab.click("Next")
    wait(2s)
  }

  expect is_marked_at(tab, "f", -0.25, 1.199) and text_of(tab, ".caption") == "(2, 1, 3)"
  expect tab.is_disabled("Next") and tab.count(css(".hop.done")) == 5
}

test "a pause lets the root land, and a replay starts over" {
  tab = open()
  tab.click("Play")
  wait(2s)
  tab.click("Pause")
  wait(10s)
  expect text_of(tab, "#progress") == "Step 2 of 5" and is_marked_at(tab, "f", -2.375, 0.599)
  tab.click("Play")
  wait(10s)
  expect text_of(tab, "#progress") == "Step 5 of 5"
  tab.click("Replay")
  expect text_of(tab, "#progress") == "Step 0 of 5"
}

test "quick presses all count" {
  tab = open()
  for button in ["Next", "Next", "Next", "Back"] { tab.click(button) }
  wait(5s)
  expect text_of(tab, "#progress") == "Step 2 of 5"
}

test "a new form in the middle of a hop starts from its own first step" {
  tab = open()
  tab.click("Play")
  wait(4s)
  enter(tab, "f", 2, -2, 3)
  wait(5s)
  expect text_of(tab, "#progress") == "Step 0 of 1" and is_marked_at(tab, "f", 0.5, 1.118)
  expect tab.is_visible("Play")
}

test "a form that is already reduced has nothing to play" {
  tab = open()
  enter(tab, "f", 1, 1, 41)
  expect tab.is_disabled("Play") and tab.is_disabled("Back") and tab.is_disabled("Next")
  expect text_of(tab, "#discriminant") == "−163"
}

test "the shorter of two reductions waits at its last step" {
  tab = open("/?topic=compare&f=2_5_6&g=9_25_18")
  tab.click(css(".chain.form-g li:last-child button"))
  expect text_of(tab, "#progress") == "Step 3 of 3"
  expect text_of(tab, "[aria-current] .triple") == "(2, 1, 3) (2, 1, 3)"
  tab.click("Back")
  wait(2s)
  expect text_of(tab, "#progress") == "Step 2 of 3"
  expect text_of(tab, ".form-f [aria-current] .triple, .caption.form-f") == "(2, 1, 3) (2, 1, 3)"
  expect text_of(tab, ".form-g [aria-current] .triple, .caption.form-g") == "(2, −7, 9) (2, −7, 9)"
}
