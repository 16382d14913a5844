// Playing with a finger, and how its presses differ from a mouse's.
import math { tau }
import random
import test_tabs { BrowserTab, css, role, wait }
import ./rules/pieces { Kind, Piece }
import ./rules/sample_towers { at, cup }
import ./steps { great_scene, open_game, open_mess, pixel, supply, tower }

with test_tabs

// Opens the blank page on a touch screen, with nothing picked.
fn open_phone(mess: [Piece], width: Int = 360, height: Int = 740) -> BrowserTab {
  tab = open_mess(mess, has_touch: true)
  tab.resize(width, height)
  wait(400ms)
  tab
}

fn tap_scene(tab: BrowserTab, x: F64, y: F64) {
  (across, down) = pixel(tab, x, y, width: great_scene)
  tab.finger_down(css("#tower"), across, down)
  tab.finger_up()
  wait(600ms)
}

// How many pixels there are from the tabletop down to the picked piece's buttons.
fn room_over_tools(tab: BrowserTab) -> F64 {
  tabletop = tab.bounding_box(css("#tower")).y + pixel(tab, 0.0, 0.0, width: great_scene).1
  tab.bounding_box(css(".piece-tools")).y - tabletop
}

test "a tap picks a piece and leaves it in view, and only a further tap changes it" {
  set_time_limit(240s)
  (width, height) = each((360, 740), (390, 844))
  (piece, x, y) = each(
    (at(:ruler, 0), 0.0, 4.0),
    (at(:ruler, 0), 60.0, 4.0),
    (at(:ruler, 0), 0.0, 0.0),
    (at(:spoon, 0), 20.0, 6.0),
    (cup(72), 72.0, 2.0),
  )

  tab = open_phone([piece], width: width, height: height)
  (built, saved) = (tower(tab), tab.stored(:local, "leaning-pink-tower"))
  tap_scene(tab, x, y)
  expect tower(tab) == built and tab.stored(:local, "leaning-pink-tower") == saved
  expect tab.is_visible(role(:group, "The selected {piece.kind.label}"))
  expect room_over_tools(tab) > 0.0
  tab.reload()
  expect tower(tab) == built
  tap_scene(tab, x, y)
  tab.tap("Nudge right")
  expect tower(tab) == built.replace("at {piece.x},", "at {piece.x + 4},")
  tab.tap("Put back")
  expect tower(tab) == "An empty table"
}

// One of each kind of piece, side by side in any order. Low ones are the nearest to the buttons.
fn shuffled_row(edit rng: random.Rng) -> List<Piece> {
  var kinds = Kind.all.filter(kind => not kind.is_fixture()), left = -340
  rng.shuffle(edit kinds)
  kinds.map(kind => {
    left += kind.width + 16
    at(kind, left - 16 - kind.width / 2)
  })
}

test "on any screen, a tap picks the piece under it, changes nothing, and covers nothing" {
  set_time_limit(240s)
  (width, height) = each(
    (320, 568),
    (360, 740),
    (412, 915),
    (568, 320),
    (740, 360),
    (820, 1180),
    (864, 400),
    (1180, 820),
  )

  var rng = random.new(u64(width))
  row = shuffled_row(edit rng)
  tab = open_phone(row, width: width, height: height)
  built = tower(tab)
  for piece in row + row.reversed() {
    if rng.below(2) == 0 { tab.press("escape") }

    // A finger that's a little under a piece catches it too.
    x = piece.left() + rng.below(piece.kind.width + 1)
    y = if rng.below(2) == 0 { rng.below(piece.kind.height + 1) } else { -rng.below(12) }
    tap_scene(tab, F64(x), F64(y))
    expect tower(tab) == built and tab.is_disabled("Undo")
    expect tab.is_visible(role(:group, "The selected {piece.kind.label}"))
    expect room_over_tools(tab) > 0.0
    tools = tab.bounding_box(css(".piece-tools"))
    expect tab.bounding_boxes(css(".tray button")).all(button => not button.overlaps(tools))
  }
}

test "a finger that slides a little on the tray adds one piece" {
  set_time_limit(120s)
  tab = open_phone([])
  for i, slide in [0.0, 5.0, 9.0, 10.0] {
    tab.finger_down(supply("cup"), 15.0, 30.0)
    tab.finger_move(supply("cup"), 15.0 + slide, 30.0)
    tab.finger_up()
    wait(600ms)
    expect tab.is_visible("Add cup, {8 - i} left")
  }
}

test "a cup that's dragged from the tray lands under the finger, unless it's brought back" {
  set_time_limit(120s)
  tab = open_phone([])
  (across, down) = pixel(tab, 100.0, 30.0, width: great_scene)
  for is_brought_back in [false, true] {
    tab.finger_down(supply("cup"), 15.0, 30.0)
    tab.finger_move(css("#tower"), across, down)
    if is_brought_back { tab.finger_move(supply("cup"), 15.0, 30.0) }
    tab.finger_up()
    wait(600ms)
    expect tower(tab) == "purple cup at 100, 0"
  }
}

test "a touch on any part of the tray adds one piece if it stays within 10 pixels, and else none" {
  set_time_limit(240s)
  tab = open_phone([])
  var rng = random.new(1)
  for round in 0..28 {
    name = ["cup", "cork", "ruler", "spoon", "sponge", "teapot", "baking soda"][round % 7]

    // This is picked, for the soda to go in.
    tab.tap(supply("cup"))
    wait(600ms)
    var expected = tab.texts(css(".supply b"))
    box = tab.bounding_box(supply(name))

    // It may start near an edge, and wander off the button.
    (x, y) = (6.0 + (box.width - 12.0) * rng.float(), 6.0 + (box.height - 12.0) * rng.float())
    is_tap = round % 4 != 3
    furthest = if is_tap { 3.0 + 6.9 * rng.float() } else { 10.5 + 4.0 * rng.float() }
    tab.finger_down(supply(name), x, y)
    for distance in [furthest, furthest * rng.float()] {
      way = tau * rng.float()
      tab.finger_move(supply(name), x + distance * way.cos(), y + distance * way.sin())
    }

    tab.finger_up()
    wait(600ms)
    if is_tap {
      expected[round % 7] = "{(expected[round % 7].to_int() else panic("it's a count")) - 1}"
    }

    expect tab.texts(css(".supply b")) == expected
    tab.tap("Clear")
  }
}

test "a mouse on the tray, and a finger on the table, begin to drag sooner" {
  set_time_limit(120s)
  tab = open_phone([cup(0)])
  tab.point_at(supply("cup"), 15.0, 30.0)
  tab.pointer_down()
  tab.point_at(supply("cup"), 20.0, 30.0)
  tab.pointer_up()
  (across, down) = pixel(tab, 0.0, 30.0, width: great_scene)
  tab.finger_down(css("#tower"), across, down)
  tab.finger_move(css("#tower"), across + 5.0, down)
  tab.finger_up()
  expect tower(tab) == "purple cup at 12, 0"
}

fn cups_left(tab: BrowserTab) -> Text {
  wait(600ms)
  tab.texts(css(".supply b"))[0]
}

fn press_and_slide(tab: BrowserTab, pixels: F64) {
  tab.point_at(supply("cup"), 15.0, 30.0)
  tab.pointer_down()
  tab.point_at(supply("cup"), 15.0 + pixels, 30.0)
}

test "a tap, a key or a click on the tray adds one piece, and a drag or a right click adds none" {
  set_time_limit(120s)
  tab = open_phone([])
  expect cups_left(tab) == "9"
  tab.tap(supply("cup"))
  expect cups_left(tab) == "8"
  tab.press_in(supply("cup"), "enter")
  expect cups_left(tab) == "7"
  for pixels in [3.0, 5.0] {
    press_and_slide(tab, pixels)
    tab.pointer_up()
    expect cups_left(tab) == "6"
  }

  tab.press_in(supply("cup"), "space")
  expect cups_left(tab) == "5"
  tab.right_click(supply("cup"))
  expect cups_left(tab) == "5"
}

test "on the tray, Escape calls off a tap or a drag, but the browser's click still counts" {
  set_time_limit(120s)
  tab = open_phone([])
  tab.finger_down(supply("cup"), 15.0, 30.0)
  tab.press("escape")
  tab.finger_up()
  expect cups_left(tab) == "9"
  for (pixels, left) in [(5.0, "9"), (0.0, "8")] {
    press_and_slide(tab, pixels)
    tab.press("escape")
    tab.pointer_up()
    expect cups_left(tab) == left
  }
}

test "a click on the tray adds its piece while a finger is resting on another" {
  set_time_limit(120s)
  tab = open_phone([])
  tab.finger_down(supply("cork"), 15.0, 30.0)
  press_and_slide(tab, 0.0)
  tab.pointer_up()
  expect tower(tab) == "purple cup at 0, 0"
  tab.finger_up()
  expect tower(tab) == "cork at -44, 0; purple cup at 0, 0"
}

test "a touch that's canceled moves nothing, and a second finger doesn't take over a drag" {
  set_time_limit(120s)
  tab = open_game()
  tab.click("Add cup, 2 left")
  (x, y) = pixel(tab, 0.0, 30.0)
  (far, _) = pixel(tab, 100.0, 30.0)
  tab.finger_down(css("#tower"), x, y)
  tab.finger_move(css("#tower"), far, y)
  tab.cancel_touch()
  expect tower(tab) == "purple cup at 0, 0"
  tab.finger_down(css("#tower"), x, y)
  tab.finger_move(css("#tower"), far, y)
  tab.finger_down(css("#tower"), 20.0, y, finger: 2)
  tab.finger_move(css("#tower"), 50.0, y, finger: 2)
  tab.finger_up(finger: 2)
  tab.finger_up()
  expect tower(tab) == "purple cup at 100, 0"
}

test "a finger whose button vanishes under it doesn't stop the next one from dragging" {
  set_time_limit(120s)
  tab = open_game()
  tab.finger_down(supply("cork"), 20.0, 20.0)
  tab.press_in("Not Those Two", "enter")
  tab.finger_up()
  (x, y) = pixel(tab, 100.0, 30.0)
  tab.finger_down(supply("cup"), 20.0, 20.0, finger: 2)
  tab.finger_move(css("#tower"), x, y, finger: 2)
  tab.finger_up(finger: 2)
  expect tower(tab) == "purple cup at 100, 0"
}
