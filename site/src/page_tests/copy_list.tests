// Copy list, in All reduced forms. A test tab always allows copying, so test/copying.py tries a
// refusal.
import test_tabs { BrowserTab, css, role, wait }

import ./helpers/driving { click_header, open, open_list }
import ./helpers/reading { fields_of, text_of }

with test_tabs

const list_of_56 = """
  D = −56, h = 4, class group C₄
  (1, 0, 14), order 1, genus 1
  (2, 0, 7), order 2, genus 1
  (3, ±2, 5), order 4, genus 2
  """

fn notice(tab: BrowserTab) -> Text { text_of(tab, "#copy-notice[role=status]") }

fn copy_list(tab: BrowserTab) -> Text {
  tab.set_clipboard("something else")
  tab.click("Copy list")
  expect notice(tab) == "Copied"
  tab.copied() else panic("the clipboard is empty")
}

test "Copy list puts the list on the clipboard, and says so" {
  tab = open_list(-56)

  // A screen reader only announces a status that was there before its words.
  expect tab.attribute(css("#copy-notice"), "role") == "status" and notice(tab) == ""
  expect copy_list(tab) == list_of_56
}

test "a list of one form has the trivial group" {
  expect copy_list(open_list(-8))
    == "D = −8, h = 1, class group trivial\n(1, 0, 2), order 1, genus 1"
}

test "the table's sorting, page and picked row neither change the text nor are changed" {
  tab = open_list(-504)
  expect text_of(tab, "#count") == "12 reduced forms"
  click_header(tab, "c")
  tab.click("Next page")
  tab.click("Show (2, 0, 63)")
  wait(3s)
  picture = tab.attribute(css(".domain"), "d")
  expect copy_list(tab) == """
    D = −504, h = 8, class group C₂ × C₄
    (1, 0, 126), order 1, genus 1
    (2, 0, 63), order 2, genus 2
    (3, 0, 42), factor 3
    (5, ±4, 26), order 4, genus 3
    (6, 0, 21), factor 3
    (7, 0, 18), order 2, genus 1
    (9, 0, 14), order 2, genus 2
    (9, ±6, 15), factor 3
    (10, ±4, 13), order 4, genus 4
    """

  wait(3s)
  expect text_of(tab, ".coefficient, .picked") == "2 0 63 1 0 126 (2, 0, 63)"
  expect tab.attribute("Show (2, 0, 63)", "aria-pressed") == "true"
  expect tab.attribute(css(".domain"), "d") == picture and tab.value("Discriminant") == "-504"
}

test "the text has no word of f, and follows f's discriminant" {
  tab = open("/?topic=census&f=3_2_9")
  expect copy_list(tab) == """
    D = −104, h = 6, class group C₆
    (1, 0, 26), order 1, genus 1
    (2, 0, 13), order 2, genus 2
    (3, ±2, 9), order 3, genus 1
    (5, ±4, 6), order 6, genus 2
    """

  tab.type("c of f", "5")
  expect notice(tab) == ""
  expect copy_list(tab) == list_of_56
}

test "a long list is copied whole, with no thousands commas" {
  set_time_limit(120s)
  tab = open_list(-9_999_944)
  lines = copy_list(tab).lines().map(line => Text(line))
  expect lines.size == 803 and lines[0] == "D = −9999944, h = 1600, class group C₄ × C₄₀₀"
  expect lines[3] == "(3, ±2, 833329), order 400, genus 2"
  expect lines[802] == "(1810, ±1764, 1811), order 100, genus 1"
}

test "without a list, there's no Copy list" {
  button = role(:button, "Copy list")
  expect open_list(-56).is_visible(button)
  expect not open("/?topic=census&d={each("-5", "-10000004", "")}").is_visible(button)
}

test "Copied lasts until the discriminant or the tab changes, and doesn't come back" {
  tab = open("/?topic=census&f=3_2_5&d=-56")
  _ = copy_list(tab)
  wait(1m)
  tab.click("Show (2, 0, 7)")
  tab.click("Same as f")
  expect notice(tab) == "Copied"
  for (away, home) in [("−36", "Same as f"), ("Compose", "All reduced forms")] {
    expect copy_list(tab) == list_of_56
    tab.click(away)
    expect not tab.is_visible("Copied")
    tab.click(home)
    expect not tab.is_visible("Copied")
  }
}

test "copying leaves the address alone, and adds no step for Back" {
  tab = open_list(-56)
  for label in ["Show (2, 0, 7)", "Use as f", "All reduced forms"] { tab.click(label) }
  address = tab.address()
  for _ in 0..2 { expect copy_list(tab) == list_of_56 }
  wait(1s)
  expect tab.address() == address and fields_of(tab, "f") == ["2", "0", "7"]
  tab.back()
  expect tab.address().ends_with("&d=-56") and fields_of(tab, "f") == ["24", "-67", "47"]
}

test "Copy list works from the keyboard, and keeps the focus" {
  tab = open_list(-56)
  tab.press_in("−999479", "tab")
  tab.press(each("enter", "space"))
  expect tab.copied() == list_of_56 and notice(tab) == "Copied" and tab.is_focused("Copy list")
}

test "the button and its notice fit on a phone" {
  tab = open_list(-56)
  _ = copy_list(tab)
  for width in [320, 390] {
    tab.resize(width, 800)
    (button, said) = (tab.bounding_box("Copy list"), tab.bounding_box(css("#copy-notice")))
    card = tab.bounding_box(css("[aria-label=Summary]"))
    expect card.x < button.x and button.x + button.width < said.x
    expect said.x + said.width < card.x + card.width and not tab.overflows_horizontally(css("html"))
  }
}

test "the guide tells of Copy list and its ±" {
  guide = text_of(open(), "footer")
  expect guide.contains("Copy list copies the whole list") and guide.contains("(3, ±2, 5)")
}
