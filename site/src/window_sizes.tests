// The scene in windows of all sizes.
import random
import test_tabs { BrowserTab, css, wait }
import ./steps { color_near, drops_left, open_game, pixel, point, supply, tower }

with test_tabs

// Opens picture 1 with its solution built.
fn open_first_tower(width: Int, height: Int, pixel_ratio: F64) -> BrowserTab {
  tab = open_game()
  tab.click("Peek")
  tab.click("Build it for me")
  wait(1s)
  tab.resize(width, height, pixel_ratio: pixel_ratio)
  wait(400ms)
  tab
}

fn table_reaches_the_bottom(tab: BrowserTab) -> Bool {
  kitchen = css(".stage canvas:first-child")
  box = tab.bounding_box(kitchen)
  tab.color_at(kitchen, box.width / 2.0, box.height - 2.0).a > 0
}

test "in a very large window, a cup and the lemon are drawn where the pointer finds them" {
  set_time_limit(240s)
  (width, height) = each((3840, 2050), (3360, 1780))
  tab = open_first_tower(width, height, 2.0)
  expect table_reaches_the_bottom(tab)
  expect color_near(tab, 66.0, 6.0) == "purple"
  point(tab, 48.0, 30.0)
  tab.pointer_down()
  tab.pointer_up()
  tab.click("Nudge right")
  expect tower(tab).contains("purple cup at 52, 0")
  wait(400ms)
  expect color_near(tab, -8.0, 226.0) == "yellow"
  point(tab, -8.0, 226.0)
  tab.pointer_down()
  wait(400ms)
  expect drops_left(tab) != "100 drops left"
}

fn pixel_count(tab: BrowserTab, canvas: Str, side: Str) -> F64 {
  tab.attribute(canvas, side)?.to_float() else panic("a canvas that's been painted has a size")
}

test "in any window, the scene fills its frame in its true shape" {
  set_time_limit(400s)
  tab = open_first_tower(1280, 800, 1.0)
  var rng = random.new(1)
  for round in 0..8 {
    width = 320 + 900 * round + rng.below(900)
    tab.resize(
      width,
      width * (50 + rng.below(30)) / 100 + 200,
      pixel_ratio: [3.0, 2.0, 1.5, 1.0][round / 2],
    )
    wait(400ms)
    for canvas in [css(".stage canvas:first-child"), css("#tower")] {
      box = tab.bounding_box(canvas)
      true_height = pixel_count(tab, canvas, "width") * box.height / box.width
      expect (pixel_count(tab, canvas, "height") - true_height).abs() <= 3.0
    }

    expect table_reaches_the_bottom(tab)

    // These are just above and just below the lower cup's rim.
    inks = [64.0, 56.0].map(y => {
      (across, down) = pixel(tab, 66.0, y)
      tab.color_at(css("#tower"), across, down).a > 0
    })

    expect inks == [false, true]
  }
}

test "all of a piece's tools fit on a phone" {
  set_time_limit(120s)
  tab = open_game()
  tab.resize(360, 740)
  tab.click("Your Own Mess")
  tab.click(supply("teapot"))
  tab.click(supply("baking soda"))
  expect tab.count(css(".piece-tools button")) == 5
  expect tab.bounding_box(css(".piece-tools")).width < tab.bounding_box(css(".stage")).width
  expect not tab.overflows_horizontally(css("html"))
}
