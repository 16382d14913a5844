// Reads the canvas back, to see that liquid is drawn in its own color wherever it is.
import test_tabs { BrowserTab, css, wait }
import ./rules/pieces { Kind, Piece }
import ./rules/sample_towers { at }
import ./steps { color_near, great_scene, hold_squeeze, open_mess, pixel, status }

with test_tabs

fn with_soda(kind: Kind, x: Int) -> Piece { Piece { kind, x, has_soda: true } }

// Opens the blank page with a tower on it, ready to be squeezed hard.
fn open_for_squeezing(stack: [Piece]) -> BrowserTab {
  tab = open_mess(stack)
  tab.type("Drops a second", "20")
  wait(1s)
  tab
}

fn squeeze_dry(tab: BrowserTab) {
  hold_squeeze(tab, 13s)
  expect status(tab) == "What a lovely mess."
}

fn color(tab: BrowserTab, x: F64, y: F64) -> Text { color_near(tab, x, y, width: great_scene) }

// The outer cups lean so far that they spill by themselves, and the lemon fills the middle one.
const three_spills: List<Piece> = [
  at(:cork, -200), at(:cup, -160), at(:cork, 0), at(:cork, 0), at(:cup, 0), at(:cork, 200),
  with_soda(:cup, 240),
]

test "each puddle is the color of what was spilled there" {
  set_time_limit(120s)
  tab = open_for_squeezing(three_spills)
  places = [-94.0, 10.0, 306.0]
  expect places.map(x => color(tab, x, -4.0)) == ["none", "none", "none"]
  squeeze_dry(tab)
  expect places.map(x => color(tab, x, -4.0)) == ["purple", "pink", "blue-green"]
}

test "a drop in the air is the color of where it came from" {
  set_time_limit(120s)
  tab = open_for_squeezing(three_spills)
  places = [(-103.0, 44.0), (-3.0, 190.0), (300.0, 34.0)]
  expect places.map(((x, y)) => color(tab, x, y)) == ["none", "none", "none"]
  hold_squeeze(tab, 400ms)
  expect places.map(((x, y)) => color(tab, x, y)) == ["purple", "yellow", "blue-green"]
}

test "lemon that meets no juice makes a yellow puddle" {
  set_time_limit(120s)
  tab = open_for_squeezing([])
  expect color(tab, 0.0, -8.0) == "none"
  squeeze_dry(tab)
  expect color(tab, 0.0, -8.0) == "yellow"
}

test "what a teapot pours past the edge of the table makes a puddle that can be seen" {
  set_time_limit(120s)
  tab = open_for_squeezing([at(:teapot, 320), at(:cork, 240), at(:cork, 240), at(:cup, 260)])
  expect color(tab, 360.0, -6.0) == "none"
  squeeze_dry(tab)
  expect color(tab, 360.0, -6.0) == "pink"
}

test "foam is blue-green, and its puddles stay so after their cup has turned pink" {
  set_time_limit(120s)
  tab = open_for_squeezing([with_soda(:cup, 0)])
  expect color(tab, 0.0, 66.0) == "none"
  hold_squeeze(tab, 800ms)
  expect color(tab, 0.0, 66.0) == "blue-green"
  squeeze_dry(tab)
  expect [-66.0, 66.0].map(x => color(tab, x, -6.0)) == ["blue-green", "blue-green"]
  expect color(tab, 18.0, 12.0) == "pink"
}

test "a teapot and a sponge show the color of what's in them" {
  set_time_limit(120s)
  tab = open_for_squeezing([
    at(:teapot, -300), with_soda(:teapot, -200), at(:sponge, 0), at(:cork, 0), at(:cup, 0),
  ])

  // This patch of the sponge is between two of its holes.
  expect color(tab, 5.0, 7.0) == "yellow"
  squeeze_dry(tab)
  expect [-280.0, -180.0].map(x => color(tab, x, 12.0)) == ["purple", "blue-green"]
  expect color(tab, 5.0, 7.0) == "pink"
}

fn is_putty(tab: BrowserTab, x: F64, y: F64) -> Bool {
  (across, down) = pixel(tab, x, y, width: great_scene)
  specks = List.filled_by(5, i => tab.color_at(css("#tower"), across + F64(i - 2), down))
  specks.any(speck => speck.g > max(speck.r, speck.b) + 40)
}

test "only a cup that hangs from a cork by its corner has putty at the joint" {
  set_time_limit(120s)
  tab = open_for_squeezing([
    at(:cork, -280), at(:cup, -312), at(:cork, -140), at(:cup, -124), at(:cork, 0), at(:cup, 12),
    at(:cork, 140), at(:cup, 140), at(:cork, 280), at(:cork, 296),
  ])

  joints = [-286.0, -140.0, 0.0, 140.0, 288.0]
  expect joints.map(x => is_putty(tab, x, 48.0)) == [true, true, false, false, false]
}
