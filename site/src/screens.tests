// The scene in windows of all sizes.
import test_tabs { BrowserTab, css, wait }
import ./steps { color_near, drops_left, open_game, point, tower }

with test_tabs

// Opens picture 1 with its solution built.
fn open_first_tower(width: Int, height: Int, pixel_ratio: F64) -> BrowserTab {
  tab = open_game()
  tab.click("Peek")
  tab.click("Build it for me")
  wait(1s)
  tab.resize(width, height, pixel_ratio: pixel_ratio)
  wait(400ms)
  tab
}

fn table_reaches_the_bottom(tab: BrowserTab) -> Bool {
  kitchen = css(".stage canvas:first-child")
  box = tab.bounding_box(kitchen)
  tab.color_at(kitchen, box.width / 2.0, box.height - 2.0).a > 0
}

test "in a very large window, a cup and the lemon are drawn where the pointer finds them" {
  set_time_limit(240s)
  (width, height) = each((3840, 2050), (3360, 1780))
  tab = open_first_tower(width, height, 2.0)
  expect table_reaches_the_bottom(tab)
  expect color_near(tab, 66.0, 6.0) == "purple"
  point(tab, 48.0, 30.0)
  tab.pointer_down()
  tab.pointer_up()
  tab.click("Nudge right")
  expect tower(tab).contains("purple cup at 52, 0")
  wait(400ms)
  expect color_near(tab, -8.0, 226.0) == "yellow"
  point(tab, -8.0, 226.0)
  tab.pointer_down()
  wait(400ms)
  expect drops_left(tab) != "100 drops left"
}
