// Helpers with which the page tests open the page, type and click.
import test_tabs { BrowserTab, css, open_tab, wait }

import ./reading { scrolled }

// A low frame rate keeps the animations cheap.
pub fn open(address: Str = "/") -> BrowserTab {
  tab = open_tab(address)
  tab.set_frame_rate(5)
  tab
}

// The wait lets the picture take the window's new size.
pub fn open_sized(width: Int, height: Int, query: Str) -> BrowserTab {
  tab = open("/?{query}")
  tab.resize(width, height)
  wait(1s)
  tab
}

// Opens the page as a newcomer does, and clicks a tab.
pub fn open_topic(label: Str) -> BrowserTab {
  tab = open()
  tab.click(label)
  tab
}

pub fn open_list(discriminant: Int) -> BrowserTab { open("/?topic=census&d={discriminant}") }

pub fn enter(tab: BrowserTab, name: Str, a: Int, b: Int, c: Int) {
  tab.type("a of {name}", "{a}")
  tab.type("b of {name}", "{b}")
  tab.type("c of {name}", "{c}")
}

pub fn click_header(tab: BrowserTab, column: Str) { tab.click(css("th button", text: column)) }

// Clicks or taps the picture, at a place that's given in the picture's own units.
pub fn click_tile(tab: BrowserTab, x: F64, y: F64, is_touch: Bool = false) {
  press_within(tab, "#plane", x, y, is_touch)
}

// A place in the window, which stays put whatever the page does.
pub data Spot { x: F64, y: F64 }

// Scrolls to the target if need be, and returns its middle.
pub fn aim_at(tab: BrowserTab, target: Str) -> Spot {
  tab.hover(target)
  box = tab.bounding_box(target)
  Spot { x: box.x + box.width / 2.0, y: box.y + box.height / 2.0 }
}

// Clicks or taps whatever is there.
pub fn press_at(tab: BrowserTab, spot: Spot, is_touch: Bool = false) {
  press_within(tab, "html", spot.x, spot.y + scrolled(tab), is_touch)
}

fn press_within(tab: BrowserTab, selector: Str, x: F64, y: F64, is_touch: Bool) {
  if is_touch {
    tab.finger_down(css(selector), x, y)
    tab.finger_up()
  } else {
    tab.point_at(css(selector), x, y)
    tab.pointer_down()
    tab.pointer_up()
  }
}
