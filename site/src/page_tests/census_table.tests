// The table in All reduced forms: its pages, sorting, notes and layout.
import test_tabs { BrowserTab, css, wait }

import ./helpers/driving { click_header, open, open_list }
import ./helpers/reading { text_of }

with test_tabs

data Row { a: Int, b: Int, c: Int }

// The reduced forms of discriminant −479, in order of a and then of b. A sort that took them for
// text would put 120 before 14, and −1 before −9.
const forms: List<Row> = [
  (1, 1, 120), (2, -1, 60), (2, 1, 60), (3, -1, 40), (3, 1, 40), (4, -1, 30), (4, 1, 30),
  (5, -1, 24), (5, 1, 24), (6, -5, 21), (6, -1, 20), (6, 1, 20), (6, 5, 21), (7, -5, 18),
  (7, 5, 18), (8, -1, 15), (8, 1, 15), (9, -5, 14), (9, 5, 14), (10, -9, 14), (10, -1, 12),
  (10, 1, 12), (10, 9, 14), (11, -7, 12), (11, 7, 12),
].map(((a, b, c)) => Row { a, b, c })

fn rows(tab: BrowserTab) -> List<Row> {
  cells = tab.texts(css(".coefficient"))
    .map(cell => cell.replace("−", "-").to_int() else panic("expected an integer"))
  List.filled_by(cells.size / 3, at => Row {
    a: cells[3 * at],
    b: cells[3 * at + 1],
    c: cells[3 * at + 2],
  })
}

// Reads this page and the next two.
fn three_pages(tab: BrowserTab) -> List<Row> {
  var found = rows(tab)
  for _ in 0..2 {
    tab.click("Next page")
    found += rows(tab)
  }

  found
}

test "the pages have every form once, in order, whatever their size" {
  tab = open_list(-479)
  expect three_pages(tab) == forms
  tab.click("Page 2")
  expect rows(tab) == forms[10..20]
  tab.type("Rows per page", "25")
  expect rows(tab) == forms
}

test "a column sorts all the pages by number, up and then down, and a third click undoes it" {
  tab = open_list(-479)
  for (column, up, down) in [
    ("a", forms.sorted_by(row => row.a), forms.sorted_by(row => -row.a)),
    ("b", forms.sorted_by(row => row.b), forms.sorted_by(row => -row.b)),
    ("c", forms.sorted_by(row => row.c), forms.sorted_by(row => -row.c)),
  ] {
    for expected in [up, down, forms] {
      click_header(tab, column)
      expect three_pages(tab) == expected
      expect text_of(tab, "#count, #class-number") == "25 reduced forms h(−479) = 25"
    }
  }
}

test "on a later page of a sorted list, the notes and Show go with their own row" {
  // This f is the flip of (10, 9, 14).
  tab = open("/?topic=census&f=14_-9_10")
  click_header(tab, "b")
  tab.click("Page 3")
  expect text_of(tab, ".coefficient, .badge") == "6 5 21 7 5 18 9 5 14 11 7 12 10 9 14 class of f"
  tab.click(css("tbody tr:nth-child(2) button"))
  wait(2s)
  expect text_of(tab, ".picked") == "(7, 5, 18)"
  expect text_of(tab, ".caption") == "(10, 9, 14) (7, 5, 18)"
  tab.click("Show (7, 5, 18)")
  expect text_of(tab, ".caption, .picked") == "(10, 9, 14)"
}

test "each form is marked with its greatest common factor, on both pages" {
  tab = open_list(-576)
  expect text_of(tab, "#count, #class-number") == "18 reduced forms h(−576) = 8"
  expect text_of(tab, ".coefficient, .badge")
    == [
      "1 0 144 principal", "2 0 72 factor 2", "3 0 48 factor 3", "4 0 36 factor 4",
      "4 4 37 boundary", "5 −2 29", "5 2 29", "6 0 24 factor 6", "8 0 18 factor 2",
      "8 8 20 boundary factor 4",
    ].join(" ")
  tab.click("Next page")
  expect text_of(tab, ".coefficient, .badge")
    == [
      "9 −6 17", "9 0 16", "9 6 17", "10 −8 16 factor 2", "10 8 16 factor 2",
      "12 0 12 boundary factor 12", "12 12 15 boundary factor 3", "13 10 13 boundary",
    ].join(" ")
}

test "the last page of the largest list has its last forms" {
  tab = open_list(-10_000_000)
  expect text_of(tab, "#count") == "2,184 reduced forms"
  tab.click("Page 219")
  expect rows(tab).map(row => (row.a, row.b, row.c))
    == [(1771, -1682, 1811), (1771, 1682, 1811), (1780, -1720, 1820), (1780, 1720, 1820)]
}

test "a new discriminant starts on the first page" {
  tab = open_list(-479)
  tab.click("Next page")
  expect not tab.is_visible(css(".badge", text: "principal"))
  tab.click("−999479")
  expect tab.is_visible(css(".badge", text: "principal"))
}

test "every column of the table shows, on a phone and on a projector" {
  tab = open_list(-9999999)
  for width in [360, 1024] {
    tab.resize(width, 768)
    (table, card) = (tab.bounding_box(css("table")), tab.bounding_box(css(".census .card")))
    expect table.x + table.width < card.x + card.width
  }
}

fn expect_apart(tab: BrowserTab, selector: Str, gap: F64) {
  boxes = tab.bounding_boxes(css(selector))
  for at, box in boxes {
    for other in boxes[..at] {
      is_on_same_line = other.y < box.y + box.height and box.y < other.y + other.height
      expect not is_on_same_line or other.x + other.width + gap <= box.x
    }
  }
}

test "at any width, the longest rows show in full, and the headings stand apart" {
  set_time_limit(3m)

  // Sorted by order, one page has the longest a, b and c.
  tab = open_list(-9_999_999)
  tab.type("Rows per page", "100")
  click_header(tab, "Order")
  for width in [320, 360, 390, 700, 1024, 1280] {
    tab.resize(width, 900)
    expect not tab.overflows_horizontally(css("html, .data-table, td"))
    expect_apart(tab, "th span:not(.sr-only)", 16.0)
    expect_apart(tab, "td > .math, .badge:first-child, td button", 6.0)
  }
}
