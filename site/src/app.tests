import test_tabs { css, wait }

import ./page_tests/helpers/driving { enter, open }
import ./page_tests/helpers/reading { is_marked_at, text_of }

with test_tabs

test "the picture follows the form, and has no route while the form is wrong" {
  tab = open()
  expect tab.count(css(".hop")) == 5
  tab.type("b of f", "-68")
  expect tab.has_text(css(".alert"), "indefinite") and tab.count(css(".hop")) == 0
  tab.type("b of f", "-30")
  expect tab.count(css(".alert")) == 0 and tab.count(css(".hop")) == 1
}

test "every step is listed with its move, its form and its matrix" {
  tab = open()
  expect tab.texts(css(".chain small"))
    == ["start of f", "shift T", "flip S", "shift T⁻²", "flip S", "shift T"]
  expect text_of(tab, ".chain .triple")
    == "(24, −67, 47) (24, −19, 4) (4, 19, 24) (4, 3, 2) (2, −3, 4) (2, 1, 3)"
  expect text_of(tab, ".chain .matrix span")
    == ["1 0 0 1", "1 1 0 1", "1 −1 1 0", "1 −3 1 −2", "−3 −1 −2 −1", "−3 −4 −2 −3"].join(" ")
}

test "the root stands where each step's form puts it" {
  tab = open()
  for (x, y) in [(1.396, 0.1), (0.396, 0.1), (-2.375, 0.599), (-0.375, 0.599), (0.75, 1.199)] {
    expect is_marked_at(tab, "f", x, y)
    tab.click("Next")
    wait(2s)
  }

  expect is_marked_at(tab, "f", -0.25, 1.199) and text_of(tab, ".caption") == "(2, 1, 3)"
  expect tab.is_disabled("Next") and tab.count(css(".hop.done")) == 5
}

test "a pause lets the root land, and a replay starts over" {
  tab = open()
  tab.click("Play")
  wait(2s)
  tab.click("Pause")
  wait(10s)
  expect text_of(tab, "#progress") == "Step 2 of 5" and is_marked_at(tab, "f", -2.375, 0.599)
  tab.click("Play")
  wait(10s)
  expect text_of(tab, "#progress") == "Step 5 of 5"
  tab.click("Replay")
  expect text_of(tab, "#progress") == "Step 0 of 5"
}

test "quick presses all count" {
  tab = open()
  for button in ["Next", "Next", "Next", "Back"] { tab.click(button) }
  wait(5s)
  expect text_of(tab, "#progress") == "Step 2 of 5"
}

test "a new form in the middle of a hop starts from its own first step" {
  tab = open()
  tab.click("Play")
  wait(4s)
  enter(tab, "f", 2, -2, 3)
  wait(5s)
  expect text_of(tab, "#progress") == "Step 0 of 1" and is_marked_at(tab, "f", 0.5, 1.118)
  expect tab.is_visible("Play")
}

test "the panel describes the step that is chosen" {
  tab = open()
  tab.click(css(".chain li:nth-child(4) button"))
  expect text_of(tab, "#polynomial") == "4x² + 3xy + 2y²"
  expect text_of(tab, "#substitution") == "f(x − 3y, x − 2y)"
  expect text_of(tab, "#matrix .matrix span, #matrix small") == "1 −3 1 −2 det = 1"
  expect text_of(tab, "#discriminant") == "−23" and text_of(tab, "#root") == "(−3 + √−23) / 8"
  expect text_of(tab, "#explanation").starts_with("Next, flip. a = 4 is more than c = 2")
}

test "each step is marked when it's chosen, and announces the move that follows it" {
  tab = open()
  for at, next in ["Next, shift.", "Next, flip.", "Next, shift.", "Next, flip.", "Next, shift."] {
    step = css(".chain li:nth-child({at + 1}) button")
    tab.click(step)
    expect tab.attribute(step, "aria-current") == "step" and tab.count(css("[aria-current]")) == 1
    expect text_of(tab, "#explanation strong") == next
  }
}

// By hand, (−3τ − 4) / (−2τ − 3) takes the last root, (−1 + √−23) / 4, to (67 + √−23) / 48.
test "the guide says how the matrix moves the root" {
  expect text_of(open(), "footer").contains("the starting root is (pτ + q) / (rτ + s).")
}

test "a screen reader gets a matrix row by row" {
  expect open().name_of(css(".chain li:last-child .matrix")) == "−3, −4; −2, −3"
}

test "each example ends where its name says" {
  tab = open()
  for (example, reduced) in [
    ("On the wall", "2x² + 2xy + 3y²"),
    ("On the arc", "2x² + xy + 2y²"),
    ("x² + y² in disguise", "x² + y²"),
  ] {
    tab.click(example)
    tab.click(css(".chain li:last-child button"))
    expect text_of(tab, "#polynomial") == reduced
    expect text_of(tab, "#explanation").starts_with("Reduced. The root is on the boundary")
  }
}

test "a form that is already reduced has nothing to play" {
  tab = open()
  enter(tab, "f", 1, 1, 41)
  expect tab.is_disabled("Play") and tab.is_disabled("Back") and tab.is_disabled("Next")
  expect text_of(tab, "#discriminant") == "−163"
}

test "a field that is emptied late in a reduction leaves no old result" {
  tab = open()
  tab.click(css(".chain li:last-child button"))
  tab.type("c of f", "")
  expect text_of(tab, ".alert") == "Enter a whole number for c."
  expect tab.count(css("#polynomial, .chain, .marker")) == 0 and tab.is_disabled("Play")
}

test "scrambling changes the form and keeps its class" {
  tab = open()
  enter(tab, "f", 2, -1, 3)
  for _ in 0..5 {
    tab.click("Scramble f")
    expect tab.count(css(".hop")) >= 3 and tab.texts(css(".chain .triple")).last() == "(2, −1, 3)"
  }
}

test "the keys step and play, except in a field or on the tabs" {
  tab = open()
  for key in ["right", "right", "left"] { tab.press(key) }
  wait(3s)
  expect text_of(tab, "#progress") == "Step 1 of 5"
  tab.press("p")
  wait(8s)
  tab.press_in("a of f", "left")
  wait(3s)
  expect text_of(tab, "#progress") == "Step 5 of 5"
  tab.press_in("Reduce", "right")
  wait(3s)
  expect text_of(tab, "#verdict, #progress") == "Equivalent Step 0 of 5"
}

test "Enter in a field plays the reduction" {
  tab = open()
  tab.press_in("c of f", "enter")
  wait(8s)
  expect text_of(tab, "#progress") == "Step 5 of 5"
}

test "every topic fits a phone, even with the longest numbers" {
  tab = open("/?f=1000000000_-1999999999_1000000000&g=999999999_7_1000000000&d=-999479")
  tab.resize(360, 740)
  for topic in ["Reduce", "Compare", "Compose", "All reduced forms"] {
    tab.click(topic)
    expect not tab.overflows_horizontally(css("html"))
  }
}

test "random use breaks nothing" {
  set_time_limit(5m)
  open().run_random_steps(100)
}
