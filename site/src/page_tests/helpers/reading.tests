// Helpers with which the page tests read back what is drawn.
import test_tabs { BrowserTab, css }

pub fn text_of(tab: BrowserTab, selector: Str) -> Text { tab.texts(css(selector)).join(" ") }

// Returns the label of the tab that's open.
pub fn topic_of(tab: BrowserTab) -> Text { text_of(tab, "[role=tab][aria-selected=true]") }

pub fn fields_of(tab: BrowserTab, name: Str) -> List<Text> {
  ["a", "b", "c"].map(letter => tab.value("{letter} of {name}"))
}

pub fn fields_of_both(tab: BrowserTab) -> List<Text> { fields_of(tab, "f") + fields_of(tab, "g") }

pub fn scrolled(tab: BrowserTab) -> F64 { -tab.bounding_box(css("html")).y }

// Where the picture has its origin, and how many pixels make a unit.
pub data Scale { zero: F64, axis: F64, unit: F64 }

// This goes by the picture's own axis, on which 0 and 1 both have to show.
pub fn scale_of(tab: BrowserTab) -> Scale {
  zero = tick_at(tab, "0")
  Scale { zero, axis: translation(tab, ".axis").1, unit: tick_at(tab, "1") - zero }
}

// Writes the point x + yi in pixels, as a path has it.
pub fn Scale.place(self, x: F64, y: F64) -> Text {
  "{(@zero + x * @unit).to_fixed(1)} {(@axis - y * @unit).to_fixed(1)}"
}

pub fn Scale.dot(self, x: F64, y: F64) -> Text { "M{@place(x, y)}h0" }

pub fn is_marked_at(tab: BrowserTab, name: Str, x: F64, y: F64) -> Bool {
  Scale { zero, axis, unit } = scale_of(tab)
  (across, down) = translation(tab, ".marker.form-{name}")
  ((across - zero) / unit).is_near(x, 0.003) and ((axis - down) / unit).is_near(y, 0.003)
}

pub fn tick_at(tab: BrowserTab, label: Str) -> F64 {
  index = tab.texts(css(".axis text")).find(label) else panic("the axis lacks that label")
  number(tab.attribute(css(".axis text:nth-of-type({index + 1})"), "x"))
}

pub fn translation(tab: BrowserTab, selector: Str) -> (F64, F64) {
  transform = tab.attribute(css(selector), "transform") else panic("expected a transform")
  numbers = transform.replace("translate(", "").replace(")", "")
  (across, down) = numbers.cut(' ')
  (number(across), number(down))
}

fn number(text: Str?) -> F64 { text?.to_float() else panic("expected a number") }
