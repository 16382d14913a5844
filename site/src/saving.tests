// What's kept between visits and shared between tabs. A tower that someone has built is never lost,
// unless they change it and leave it changed.
import random
import test_tabs { BrowserTab, css, open_blank_tab, wait }
import ./progress { store_progress }
import ./rules/sample_towers { cork, cup }
import ./steps {
  build_first_tower, drops_left, heading, hold_squeeze, load, open_game, status, supply, tower,
}

with test_tabs

test "a stray Undo in a tab that was left open doesn't erase the tower built in another" {
  set_time_limit(120s)
  (forgotten, tab) = (open_game(), open_game())
  tab.click(supply("cup"))
  wait(400ms)
  forgotten.press("ctrl+z")
  tab.reload()
  expect tower(tab) == "purple cup at 0, 0"
}

fn tinker(tab: BrowserTab, edit rng: random.Rng) {
  name = ["cup", "cork"][rng.below(2)]
  if rng.below(2) == 0 and not tab.is_disabled(supply(name)) { return tab.click(supply(name)) }
  keys = ["n shift+left", "n right", "n backspace", "ctrl+z", "r"][rng.below(5)]
  for key in keys.words() { tab.press(key) }
}

test "whatever is done in either of two tabs, both show the tower that a reload would" {
  set_time_limit(240s)
  tabs = [open_game(), open_game()]
  var rng = random.new(1)
  for _ in 0..30 {
    tinker(tabs[rng.below(2)], edit rng)
    wait(200ms)
    expect tower(tabs[0]) == tower(tabs[1])
  }

  tabs[0].reload()
  expect tower(tabs[0]) == tower(tabs[1]) and tower(tabs[0]) != "An empty table"
}

test "work on another picture in another tab leaves this try and its Undo alone" {
  set_time_limit(120s)
  (tab, other) = (open_game(), open_game())
  tab.click(supply("cup"))
  hold_squeeze(tab, 1s)
  left = drops_left(tab)
  other.click("Not Those Two")
  other.click(supply("cup"))
  wait(400ms)
  expect left != "100 drops left" and drops_left(tab) == left and not tab.is_disabled("Undo")
}

test "a tower stays up for the visit even if it can't be saved" {
  set_time_limit(120s)
  tab = open_game()
  tab.set_storage_full(true)
  tab.click(supply("cup"))
  for button in ["Turn sound off", "Not Those Two", "First Blush"] { tab.click(button) }
  expect tower(tab) == "purple cup at 0, 0"
}

test "a tower that the solution replaced can be had back after a click on its own picture" {
  set_time_limit(120s)
  tab = open_game()
  tab.click(supply("cup"))
  for button in ["Peek", "Build it for me", "First Blush"] { tab.click(button) }
  tab.press("ctrl+z")
  expect tower(tab) == "purple cup at 0, 0"
}

test "however the pages are turned, Undo goes back through every tower that each one has had" {
  set_time_limit(240s)
  tab = open_game()
  titles = ["First Blush", "A Spoonful", "Up in the Air"]
  var rng = random.new(1), earlier = List.filled(titles.size, List<Text>())
  for _ in 0..24 {
    page = rng.below(titles.size)
    tab.click(titles[page])
    earlier[page].push(tower(tab))
    piece = supply(["cup", "cork"][rng.below(2)])
    if tab.is_disabled(piece) { tab.click("Clear") } else { tab.click(piece) }
  }

  for page, title in titles {
    tab.click(title)
    for built in reverse earlier[page] {
      tab.press("ctrl+z")
      expect tower(tab) == built
    }

    expect tab.is_disabled("Undo")
  }
}

test "a page that's turned back to has the tower from another tab, and no Undo to erase it" {
  set_time_limit(120s)
  (tab, other) = (open_game(), open_game())
  tab.click(supply("cup"))
  tab.click("Not Those Two")
  wait(200ms)
  other.click(supply("cork"))
  wait(200ms)
  tab.click("First Blush")
  expect tower(tab) == "cork at -44, 0; purple cup at 0, 0" and tab.is_disabled("Undo")
}

test "one of our pictures never borrows a larger table" {
  set_time_limit(120s)
  tab = open_blank_tab()
  store_progress(tab, [("First Blush", [cup(224)])])
  tab.visit("/")
  expect tower(tab) == "An empty table"
}

test "a solved picture, its tower and the open page all outlast a reload" {
  set_time_limit(120s)
  tab = open_game()
  build_first_tower(tab, -44.0)
  built = tower(tab)
  expect not tab.is_visible("Next picture") and tab.is_visible("First Blush")
  hold_squeeze(tab, 18s)
  tab.click("Next picture")
  tab.reload()
  expect tab.texts(css("h2")) == ["Not Those Two"] and tower(tab) == "An empty table"
  expect tab.texts(css(".album .solved")) == ["1"]
  tab.click("First Blush, solved")
  expect tower(tab) == built
}

test "a saved tower that can't be right is left out" {
  set_time_limit(120s)
  tab = open_blank_tab()
  tab.store(
    :local,
    "leaning-pink-tower",
    each("nonsense", `{"towers":{"First Blush":[{"kind":"teapot","x":0}]}}`),
  )
  tab.visit("/")
  expect tower(tab) == "An empty table"
}

test "a save that can't be read is set aside without a word, and the next one is kept" {
  set_time_limit(120s)
  tab = open_blank_tab()
  tab.store(:local, "leaning-pink-tower", "nonsense")
  load(tab)
  expect heading(tab) == "First Blush" and tower(tab) == "An empty table"
  expect status(tab) == "Stand a cup in each dashed outline: 2 to go."
  expect tab.count(css("dialog, [role=alert]")) == 0
  tab.click(supply("cup"))
  tab.reload()
  expect tower(tab) == "purple cup at 0, 0"
  expect tab.stored(:local, "leaning-pink-tower.unread") == "nonsense"
}

test "sound stays off once it's turned off" {
  set_time_limit(120s)
  tab = open_game()
  tab.click("Turn sound off")
  tab.reload()
  expect tab.is_visible("Turn sound on")
}
