// The things that a person does on the page, for its tests to share.
import json
import test_tabs { BrowserTab, TestColor, becomes_true, css, open_blank_tab, wait }
import ./progress { store_open_page, store_progress }
import ./rules/album { Album }
import ./rules/design { Design }
import ./rules/link { Titled }
import ./rules/pieces { Piece }
import ./rules/sample_towers { approved, two_cups }
import ./rules/titles { Title }

pub fn open_game() -> BrowserTab { load(open_blank_tab()) }

// Opens the game on the blank page with this tower, and with a homemade picture for each title.
// Those are all of `two_cups`, and their ids are "id 0", "id 1" and so on.
pub fn open_mess(stack: [Piece] = [], titles: [Title] = [], has_touch: Bool = false) -> BrowserTab {
  tab = open_blank_tab()
  if has_touch { tab.add_touch_screen() }
  if not titles.is_empty() { store_album(tab, titles) }
  store_progress(tab, [("Your Own Mess", stack)])
  store_open_page(tab, "Your Own Mess")
  load(tab)
}

fn store_album(tab: BrowserTab, titles: [Title]) {
  var album = Album()
  passed = approved(two_cups)
  for i, title in titles { _ = album.hang("id {i}", title, passed) }
  tab.store(:local, "leaning-pink-tower-wall", json.encode(album))
}

// Loads the game in a tab whose storage has been set up.
pub fn load(tab: BrowserTab) -> ignorable BrowserTab {
  tab.visit("/")
  tab.set_frame_rate(5)
  wait(400ms)
  tab
}

pub fn link_to(title: Title, design: Design) -> Text { "/#{link.write(Titled { title, design })}" }

// Opens a link, and waits until it has been dealt with.
pub fn follow(tab: BrowserTab, address: Str) {
  tab.visit(address)
  tab.set_frame_rate(5)
  expect becomes_true(10s, () => tab.address() == "/")
}

// Some pixels of the kitchen behind the tower, which tell one table from another.
pub fn kitchen(tab: BrowserTab) -> List<TestColor> {
  wait(400ms)
  canvas = css(".stage canvas:first-child")
  box = tab.bounding_box(canvas)
  List.filled_by(5, i => tab.color_at(canvas, 0.9 * box.width, (0.15 + 0.19 * F64(i)) * box.height))
}

// The kitchen on our pages with the small, the middling and the great table.
pub fn our_kitchens(tab: BrowserTab) -> (List<TestColor>, List<TestColor>, List<TestColor>) {
  seen = ["First Blush", "Zig and Zag", "Your Own Mess"].map(title => {
    tab.click(title)
    kitchen(tab)
  })

  expect seen[0] != seen[1] and seen[1] != seen[2] and seen[2] != seen[0]
  (seen[0], seen[1], seen[2])
}

pub fn numbered_titles(count: Int) -> List<Title> { List.filled_by(count, i => "No. {i + 1}") }

pub fn win_by_peeking(tab: BrowserTab) {
  tab.click("Peek")
  tab.click("Build it for me")
  tab.type("Drops a second", "20")
  hold_squeeze(tab, 6s)
  expect becomes_true(20s, () => status(tab) == "Just like the picture!")
}

// Squeezes the blank page's tower dry at the slider's first pace, and waits for the try to end.
pub fn finish_try(tab: BrowserTab) {
  hold_squeeze(tab, 11s)
  expect becomes_true(45s, () => tab.is_visible("Make it a picture"))
}

pub fn pass_check(tab: BrowserTab) {
  tab.click("Make it a picture")
  expect becomes_true(10s, () => tab.is_visible("Hang it up"))
}

pub fn name_it(tab: BrowserTab, title: Str) {
  tab.type("Title", title)
  tab.press("enter")
}

pub fn take_down(tab: BrowserTab) {
  tab.click("Take it down")
  tab.click("Yes, take it down")
}

pub fn refusal(tab: BrowserTab) -> Text { tab.texts(css("dialog p")).join("") }
pub fn heading(tab: BrowserTab) -> Text { tab.texts(css(".brief h2")).join("") }
pub fn homemade_count(tab: BrowserTab) -> Int { tab.count(css(".homemade button")) }
pub fn status(tab: BrowserTab) -> Text { tab.texts(css(".verdict")).join("") }
pub fn drops_left(tab: BrowserTab) -> Text { tab.texts(css("#squeeze small")).join("") }
pub fn tower(tab: BrowserTab) -> Text { tab.attribute(css("#tower"), "aria-label") else "" }

pub fn hold_squeeze(tab: BrowserTab, time: Duration) {
  tab.point_at(css("#squeeze"), 100.0, 30.0)
  tab.pointer_down()
  wait(time)
  tab.pointer_up()
}

// How wide the scene is on each table.
pub const small_scene = 506.0
pub const middling_scene = 626.0
pub const great_scene = 760.0

// The pixel for a point of a scene that's `width` across, with the table 56 up.
pub fn pixel(tab: BrowserTab, x: F64, y: F64, width: F64 = small_scene) -> (F64, F64) {
  box = tab.bounding_box(css("#tower"))
  scale = box.width / width
  (box.width / 2.0 + x * scale, box.height - (y + 56.0) * scale)
}

pub fn point(tab: BrowserTab, x: F64, y: F64, width: F64 = small_scene) {
  (across, down) = pixel(tab, x, y, width: width)
  tab.point_at(css("#tower"), across, down)
}

pub fn supply(name: Str) -> Text { css(".supply[aria-label^='Add {name},']") }

pub fn drag_in(tab: BrowserTab, name: Str, x: F64, y: F64, width: F64 = small_scene) {
  tab.point_at(supply(name), 25.0, 25.0)
  tab.pointer_down()
  point(tab, x, y, width: width)
  tab.pointer_up()
}

// Drags a tower together on picture 1. It wins with its corks at -44, and is straight at -24.
pub fn build_first_tower(tab: BrowserTab, cork_x: F64) {
  drag_in(tab, "cork", cork_x, 30.0)
  drag_in(tab, "cork", cork_x, 150.0)
  drag_in(tab, "cup", -24.0, 150.0)
  drag_in(tab, "cup", 48.0, 30.0)
}

pub fn color_near(tab: BrowserTab, x: F64, y: F64, width: F64 = small_scene) -> Text {
  (across, down) = pixel(tab, x, y, width: width)
  color_of_patch(tab, css("#tower"), across, down)
}

// Names the color of a patch of a canvas. It takes several pixels, since wax is speckled.
pub fn color_of_patch(tab: BrowserTab, canvas: Str, across: F64, down: F64) -> Text {
  specks = List.filled_by(6, i => tab.color_at(canvas, across + F64(i), down + F64(i % 3)))
  color = specks.min_by(speck => speck.r + speck.g + speck.b) else panic("there are six")
  if color.r > color.b + 40 and color.b > color.g + 30 { return "pink" }
  if color.b > color.r + 25 and color.r > color.g + 25 { return "purple" }
  if min(color.r, color.g) > color.b + 100 { return "yellow" }
  if color.g > color.r + 70 { "blue-green" } else { "none" }
}
