// The steps that Reduce lists, and what it says about each.
import test_tabs { css }

import ./helpers/driving { enter, open }
import ./helpers/reading { text_of }

with test_tabs

test "every step is listed with its move, its form and its matrix" {
  tab = open()
  expect tab.texts(css(".chain small"))
    == ["start of f", "shift T", "flip S", "shift T⁻²", "flip S", "shift T"]
  expect text_of(tab, ".chain .triple")
    == "(24, −67, 47) (24, −19, 4) (4, 19, 24) (4, 3, 2) (2, −3, 4) (2, 1, 3)"
  expect text_of(tab, ".chain .matrix span")
    == ["1 0 0 1", "1 1 0 1", "1 −1 1 0", "1 −3 1 −2", "−3 −1 −2 −1", "−3 −4 −2 −3"].join(" ")
}

test "the panel describes the step that is chosen" {
  tab = open()
  tab.click(css(".chain li:nth-child(4) button"))
  expect text_of(tab, "#polynomial") == "4x² + 3xy + 2y²"
  expect text_of(tab, "#substitution") == "f(x − 3y, x − 2y)"
  expect text_of(tab, "#matrix .matrix span, #matrix small") == "1 −3 1 −2 det = 1"
  expect text_of(tab, "#discriminant") == "−23" and text_of(tab, "#root") == "(−3 + √−23) / 8"
  expect text_of(tab, "#explanation").starts_with("Next, flip. a = 4 is more than c = 2")
}

test "each step is marked when it's chosen, and announces the move that follows it" {
  tab = open()
  for at, next in ["Next, shift.", "Next, flip.", "Next, shift.", "Next, flip.", "Next, shift."] {
    step = css(".chain li:nth-child({at + 1}) button")
    tab.click(step)
    expect tab.attribute(step, "aria-current") == "step" and tab.count(css("[aria-current]")) == 1
    expect text_of(tab, "#explanation strong") == next
  }
}

// By hand, (−3τ − 4) / (−2τ − 3) takes the last root, (−1 + √−23) / 4, to (67 + √−23) / 48.
test "the guide says how the matrix moves the root" {
  expect text_of(open(), "footer").contains("the starting root is (pτ + q) / (rτ + s).")
}

test "a screen reader gets a matrix row by row" {
  expect open().name_of(css(".chain li:last-child .matrix")) == "−3, −4; −2, −3"
}

test "each example ends where its name says" {
  tab = open()
  for (example, reduced) in [
    ("On the wall", "2x² + 2xy + 3y²"),
    ("On the arc", "2x² + xy + 2y²"),
    ("x² + y² in disguise", "x² + y²"),
  ] {
    tab.click(example)
    tab.click(css(".chain li:last-child button"))
    expect text_of(tab, "#polynomial") == reduced
    expect text_of(tab, "#explanation").starts_with("Reduced. The root is on the boundary")
  }
}

test "scrambling changes the form and keeps its class" {
  tab = open()
  enter(tab, "f", 2, -1, 3)
  for _ in 0..5 {
    tab.click("Scramble f")
    expect tab.count(css(".hop")) >= 3 and tab.texts(css(".chain .triple")).last() == "(2, −1, 3)"
  }
}

// This is the example in README.md.
test "a form that begins with a flip is reduced in two moves" {
  tab = open("/?f=58_-41_9")
  expect tab.texts(css(".chain small, .chain .triple"))
    == ["start of f", "(58, −41, 9)", "flip S", "(9, 41, 58)", "shift T⁻²", "(9, 5, 12)"]
  expect text_of(tab, ".chain .matrix span") == "1 0 0 1 0 −1 1 0 0 −1 1 −2"
  tab.click(css(".chain li:last-child button"))
  expect text_of(tab, "#polynomial") == "9x² + 5xy + 12y²"
  expect text_of(tab, "#substitution") == "f(−y, x − 2y)"
  expect text_of(tab, "#matrix .matrix span, #matrix small") == "0 −1 1 −2 det = 1"
  expect text_of(tab, "#discriminant") == "−407" and text_of(tab, "#root") == "(−5 + √−407) / 18"
}
