// The things that a person does on the page, for its tests to share.
import test_tabs { BrowserTab, css, open_tab, wait }

pub fn open_game() -> BrowserTab {
  tab = open_tab("/")
  tab.set_frame_rate(5)
  wait(400ms)
  tab
}

pub fn status(tab: BrowserTab) -> Text { tab.texts(css(".verdict")).join("") }
pub fn drops_left(tab: BrowserTab) -> Text { tab.texts(css("#squeeze small")).join("") }
pub fn tower(tab: BrowserTab) -> Text { tab.attribute(css("#tower"), "aria-label") else "" }

pub fn hold_squeeze(tab: BrowserTab, time: Duration) {
  tab.point_at(css("#squeeze"), 100.0, 30.0)
  tab.pointer_down()
  wait(time)
  tab.pointer_up()
}

// The pixel for a point of a small picture's scene, which is 506 across with the table 56 up.
pub fn pixel(tab: BrowserTab, x: F64, y: F64) -> (F64, F64) {
  box = tab.bounding_box(css("#tower"))
  scale = box.width / 506.0
  (box.width / 2.0 + x * scale, box.height - (y + 56.0) * scale)
}

pub fn point(tab: BrowserTab, x: F64, y: F64) {
  (across, down) = pixel(tab, x, y)
  tab.point_at(css("#tower"), across, down)
}

pub fn supply(name: Str) -> Text { css(".supply[aria-label^='Add {name},']") }

pub fn drag_in(tab: BrowserTab, name: Str, x: F64, y: F64) {
  tab.point_at(supply(name), 25.0, 25.0)
  tab.pointer_down()
  point(tab, x, y)
  tab.pointer_up()
}
