// A reload, or Back and then Forward, gives the fields as they were last seen.
import random
import test_tabs { BrowserTab, css, wait }

import ./helpers/driving { open }
import ./helpers/reading { fields_of, fields_of_both, text_of, topic_of }

with test_tabs

test "a reload keeps a form that has an underscore in a field" {
  tab = open("/?f=5_1_7")
  tab.type("c of f", "1_000")
  wait(2s)
  tab.reload()
  expect [tab.value("a of f"), tab.value("b of f"), tab.value("c of f")] == ["5", "1", "1_000"]
}

// This has whatever could mean something in an address.
const marks = ` !"#$%&'()*+,-./:;<=>?@[\]^_{|}~ %25 %5F %26 −௧ `

test "a reload keeps every field as it was typed" {
  fields = ["a of f", "b of f", "c of f", "a of g", "b of g", "c of g"]
  tab = open("/?topic=compare")
  for at, field in fields { tab.type(field, "{marks}{at}") }
  tab.click("All reduced forms")
  tab.type("Discriminant", marks)
  wait(2s)
  tab.reload()
  expect tab.value("Discriminant") == marks
  tab.click("Compare")
  for at, field in fields { expect tab.value(field) == "{marks}{at}" }
}

const typed_pair: List<Text> = ["101", "17", "2503", "2503", "-17", "101"]

// Types over the fields from a of f on, with Tab between them.
fn type_steadily(tab: BrowserTab, numbers: [Text], between_keys: Duration) {
  tab.focus("a of f")
  tab.press("ctrl+a")
  for at, number in numbers {
    if at > 0 { tab.press("tab") }
    for key in number.chars {
      wait(between_keys)
      tab.press("{key}")
    }
  }
}

fn expect_typed_pair(tab: BrowserTab) {
  expect fields_of_both(tab) == typed_pair
  expect text_of(tab, "#verdict") == "Equivalent"
}

test "a reload straight after typing two forms keeps every key" {
  set_time_limit(120s)
  tab = open("/?topic=compare")
  type_steadily(tab, typed_pair, 250ms)
  expect_typed_pair(tab)
  wait(each(50ms, 300ms))
  tab.reload()
  expect_typed_pair(tab)
}

test "a reload straight after typing a long form quickly keeps every key" {
  set_time_limit(120s)
  tab = open()
  numbers: List<Text> = ["123456789", "-98765432", "987654321"]
  type_steadily(tab, numbers, 125ms)
  wait(each(50ms, 300ms))
  tab.reload()
  expect fields_of(tab, "f") == numbers
}

test "Back straight after typing, and then Forward, keeps every key" {
  set_time_limit(120s)
  tab = open("/?topic=compare")
  tab.click("Mirror images")
  type_steadily(tab, typed_pair, 250ms)
  wait(300ms)
  tab.back()
  expect fields_of_both(tab) == ["24", "-67", "47", "9", "25", "18"]
  tab.forward()
  expect_typed_pair(tab)
  tab.reload()
  expect_typed_pair(tab)
}

// Returns the tab that's open, and all of its fields.
fn seen(tab: BrowserTab) -> List<Text> {
  topic = topic_of(tab)
  more: List<Text> = match topic {
    "Reduce" => []
    "All reduced forms" => [tab.value("Discriminant")]
    else => fields_of(tab, "g")
  }

  [topic] + fields_of(tab, "f") + more
}

// `entries` is a model of the history, with what was last seen at each step.
test "after any run of keys and clicks, a reload, Back or Forward gives what was last seen there" {
  set_time_limit(5m)
  var dice = random.new(each(1, 2, 3))
  tab = open("/?topic=compare")
  var entries = [seen(tab)].list(), at = 0
  for _ in 0..12 {
    tab.click(["Reduce", "Compare", "Compose", "All reduced forms"][dice.below(4)])
    if dice.below(2) == 0 {
      tab.type("a of f", "")
      entries[at] = seen(tab)
      tab.click(css(".examples button:nth-child(2)"))
      entries.truncate(at + 1)
      entries.push(seen(tab))
      at += 1
    }

    // This alone is more than the address takes at once.
    tab.type("c of f", "{dice.below(1_000_000)}_%&+ −௧ {dice.below(1_000_000_000)}")
    if tab.is_visible("Discriminant") { tab.type("Discriminant", "-{dice.below(1000)}") }
    entries[at] = seen(tab)
    for _ in 0..3 {
      wait([0ms, 0ms, 300ms, 1s][dice.below(4)])
      match dice.below(4) {
        0 | 1 if at > 0 => {
          tab.back()
          at -= 1
        }
        1 | 2 if at + 1 < entries.size => {
          tab.forward()
          at += 1
        }
        else => tab.reload()
      }

      expect seen(tab) == entries[at]
    }
  }
}

const long_number = "12345678901234567890"

test "two steps that have the same address each keep their own typing" {
  set_time_limit(120s)
  tab = open("/?topic=compare")
  tab.type("a of f", long_number)
  for example in ["Mirror images", "Same class", "Mirror images"] { tab.click(example) }
  tab.type("a of f", "5")
  for _ in 0..2 { tab.back() }
  expect fields_of(tab, "f") == ["4", "11", "9"]
  for _ in 0..2 { tab.forward() }
  expect fields_of(tab, "f") == ["5", "11", "9"]
}

test "a step's address catches up with its typing, even if Forward to it changes no field" {
  set_time_limit(120s)
  tab = open("/?f={long_number}_-2_3")
  tab.click("On the wall")
  tab.type("a of f", long_number)
  caught_up = "/?topic=reduce&f={long_number}_-2_3&g=9_25_18"
  expect tab.address() != caught_up
  tab.back()
  wait(1s)
  tab.forward()
  wait(1s)
  expect tab.address() == caught_up
}

test "a link opens as it was given, even straight after typing, and Back still has the typing" {
  set_time_limit(120s)
  tab = open("/?f=2_1_3")
  tab.type("a of f", long_number)
  tab.visit("/?f=2_1_3")
  expect fields_of(tab, "f") == ["2", "1", "3"]
  tab.back()
  expect tab.value("a of f") == long_number
  wait(1s)
  expect tab.address() == "/?topic=reduce&f={long_number}_1_3&g=9_25_18"
}

test "where the browser stores nothing, a reload still keeps every key" {
  set_time_limit(120s)
  tab = open()
  tab.set_storage_full(true)
  tab.type("a of f", long_number)
  tab.reload()
  expect tab.value("a of f") == long_number
}
