// Helpers with which the page tests read back what is drawn.
import test_tabs { BrowserTab, css, open_tab }

// A low frame rate keeps the animations cheap.
pub fn open(address: Str = "/") -> BrowserTab {
  tab = open_tab(address)
  tab.set_frame_rate(5)
  tab
}

pub fn open_sized(width: Int, height: Int, query: Str) -> BrowserTab {
  tab = open("/?{query}")
  tab.resize(width, height)
  tab
}

// A place in the window, which stays put whatever the page does.
pub data Spot { x: F64, y: F64 }

// Scrolls to the target if need be, and returns its middle.
pub fn aim_at(tab: BrowserTab, target: Str) -> Spot {
  tab.hover(target)
  box = tab.bounding_box(target)
  Spot { x: box.x + box.width / 2.0, y: box.y + box.height / 2.0 }
}

// Clicks or taps whatever is there.
pub fn press_at(tab: BrowserTab, spot: Spot, is_touch: Bool = false) {
  y = spot.y + scrolled(tab)
  if is_touch {
    tab.finger_down(css("html"), spot.x, y)
    tab.finger_up()
  } else {
    tab.point_at(css("html"), spot.x, y)
    tab.pointer_down()
    tab.pointer_up()
  }
}

pub fn scrolled(tab: BrowserTab) -> F64 { -tab.bounding_box(css("html")).y }

pub fn enter(tab: BrowserTab, name: Str, a: Int, b: Int, c: Int) {
  tab.type("a of {name}", "{a}")
  tab.type("b of {name}", "{b}")
  tab.type("c of {name}", "{c}")
}

pub fn fields_of(tab: BrowserTab, name: Str) -> List<Text> {
  ["a", "b", "c"].map(letter => tab.value("{letter} of {name}"))
}

pub fn text_of(tab: BrowserTab, selector: Str) -> Text { tab.texts(css(selector)).join(" ") }

fn number(text: Str?) -> F64 { text?.to_float() else panic("expected a number") }

// Checks a marker against the picture's own axis, on which 0 and 1 both have to show.
pub fn is_marked_at(tab: BrowserTab, name: Str, x: F64, y: F64) -> Bool {
  (zero, one) = (tick_at(tab, "0"), tick_at(tab, "1"))
  (across, down) = translation(tab, ".marker.form-{name}")
  (_, axis) = translation(tab, ".axis")
  ((across - zero) / (one - zero)).is_near(x, 0.003)
    and ((axis - down) / (one - zero)).is_near(y, 0.003)
}

pub fn tick_at(tab: BrowserTab, label: Str) -> F64 {
  index = tab.texts(css(".axis text")).find(label) else panic("the axis lacks that label")
  number(tab.attribute(css(".axis text:nth-of-type({index + 1})"), "x"))
}

pub fn translation(tab: BrowserTab, selector: Str) -> (F64, F64) {
  transform = tab.attribute(css(selector), "transform") else panic("expected a transform")
  numbers = transform.replace("translate(", "").replace(")", "")
  (across, down) = numbers.cut(' ')
  (number(across), number(down))
}
