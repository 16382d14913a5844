// A homemade picture on the table that suits it.
import test_tabs { BrowserTab, becomes_true, css, open_blank_tab, wait }
import ./rules/pieces { Piece }
import ./rules/sample_towers { cork, cup, design_of, lofty, three_corks, two_cups }
import ./steps {
  color_near, drag_in, finish_try, follow, great_scene, hold_squeeze, kitchen, link_to,
  middling_scene, name_it, open_mess, our_kitchens, pass_check, pixel, small_scene, status, supply,
  tower, win_by_peeking,
}

with test_tabs

fn open_picture_of(stack: [Piece]) -> BrowserTab {
  tab = open_blank_tab()
  follow(tab, link_to("Mine", design_of(stack)))
  tab
}

// How many pixels across a lone cup is drawn at its waist, in the middle of a scene of this width.
fn cup_pixels(tab: BrowserTab, width: F64) -> Int {
  tab.click(supply("cup"))
  tab.press("escape")
  wait(1s)
  (middle, down) = pixel(tab, 0.0, 16.0, width: width)
  var half = 0
  while tab.color_at(css("#tower"), middle - F64(half + 1), down).a > 0 { half += 1 }
  tab.click("Clear")
  2 * half
}

test "a small tower makes a picture whose cups are as large on a phone as picture 1's" {
  set_time_limit(120s)
  tab = open_mess(two_cups)
  tab.resize(390, 800)
  finish_try(tab)
  pass_check(tab)
  name_it(tab, "Mine")
  homemade = cup_pixels(tab, small_scene)
  tab.click("First Blush")
  expect homemade == cup_pixels(tab, small_scene) and 46 <= homemade <= 48
}

test "on the small table, the same tower is dragged into place and wins, and a cup stops at 220" {
  set_time_limit(120s)
  tab = open_picture_of(two_cups)
  tab.resize(390, 800)
  drag_in(tab, "cup", 250.0, 30.0)
  expect tower(tab) == "purple cup at 220, 0"
  for key in ["left", "right", "right"] { tab.press(key) }
  expect tower(tab) == "purple cup at 220, 0" and status(tab) == "That won't fit there."
  tab.click("Clear")
  drag_in(tab, "cup", 48.0, 30.0)
  drag_in(tab, "cork", -48.0, 30.0)
  drag_in(tab, "cork", -44.0, 150.0)
  drag_in(tab, "cup", -24.0, 150.0)
  expect tower(tab) == "cork at -48, 0; purple cup at 48, 0; cork at -44, 48; purple cup at -24, 96"
  hold_squeeze(tab, 11s)
  expect becomes_true(20s, () => status(tab) == "Just like the picture!")
}

test "the small table's ceiling stops a drag" {
  set_time_limit(120s)
  tab = open_picture_of(two_cups)
  for name in ["cork", "cork", "cup", "cup"] { drag_in(tab, name, 0.0, 250.0) }
  expect status(tab) == "That won't fit there." and tab.is_visible("Add cup, 1 left")
}

test "a taller or wider picture has a larger table, where Peek's tower wins" {
  set_time_limit(120s)
  (stack, ours): (List<Piece>, Text) = each(
    (three_corks, "Zig and Zag"),
    (lofty, "Your Own Mess"),
    (two_cups + [cork(244)], "Zig and Zag"),
  )

  tab = open_picture_of(stack)
  homemade = kitchen(tab)
  win_by_peeking(tab)
  tab.click(ours)
  expect kitchen(tab) == homemade
}

test "on any screen, a picture's scene is as large as that of our page with the same table" {
  set_time_limit(120s)
  tab = open_picture_of(three_corks)
  for (width, height) in [
    (320, 568), (390, 800), (800, 390), (900, 640), (1280, 800), (1920, 1080),
  ] {
    tab.resize(width, height)
    seen = ["Mine, picture 15", "Zig and Zag"].map(name => {
      tab.click(name)
      (tab.bounding_box(css("#tower")).width, kitchen(tab))
    })

    expect seen[0] == seen[1]
  }
}

test "a far cup's purple outline is where it was built, on each table" {
  set_time_limit(120s)
  (x, width) = each((200, small_scene), (260, middling_scene), (340, great_scene))
  tab = open_picture_of(two_cups + [cup(x)])
  wait(400ms)
  inks = [-40.0, -16.0, 16.0, 37.0].map(offset => {
    (across, down) = pixel(tab, F64(x) + offset, 46.0, width: width)
    tab.color_at(css("#tower"), across, down)
  })

  expect inks.map(ink => ink.a > 0) == [false, true, true, false]

  // Its fill is pale, so the color is read from the word inside it.
  expect [-20, -10, 0, 10].any(
    offset => color_near(tab, F64(x + offset), 32.0, width: width) == "purple"
  )
  drag_in(tab, "cup", F64(x), 30.0, width: width)
  expect tower(tab) == "purple cup at {x}, 0" and status(tab).ends_with("2 to go.")
}

test "turning to the blank page and back changes the table, and a cup lands under the pointer" {
  set_time_limit(120s)
  tab = open_picture_of(two_cups)
  (small, _, great) = our_kitchens(tab)
  drag_in(tab, "cup", 340.0, 30.0, width: great_scene)
  tab.click("Mine, picture 15")
  drag_in(tab, "cup", 200.0, 30.0)
  expect kitchen(tab) == small and tower(tab) == "purple cup at 200, 0"
  tab.click("Your Own Mess")
  drag_in(tab, "cup", -300.0, 30.0, width: great_scene)
  expect kitchen(tab) == great and tower(tab) == "purple cup at -300, 0; purple cup at 340, 0"
  tab.click("Mine, picture 15")
  drag_in(tab, "cup", -120.0, 30.0)
  expect kitchen(tab) == small and tower(tab) == "purple cup at -120, 0; purple cup at 200, 0"
}
