// A tower that someone has built is never lost, unless they change it and leave it changed.
import random
import test_tabs { BrowserTab, wait }
import ./steps { open_game, supply, tower }

with test_tabs

test "a stray Undo in a tab that was left open doesn't erase the tower built in another" {
  set_time_limit(120s)
  (forgotten, tab) = (open_game(), open_game())
  tab.click(supply("cup"))
  wait(400ms)
  forgotten.press("ctrl+z")
  tab.reload()
  expect tower(tab) == "purple cup at 0, 0"
}

fn tinker(tab: BrowserTab, edit rng: random.Rng) {
  name = ["cup", "cork"][rng.below(2)]
  if rng.below(2) == 0 and not tab.is_disabled(supply(name)) { return tab.click(supply(name)) }
  keys = ["n shift+left", "n right", "n backspace", "ctrl+z", "r"][rng.below(5)]
  for key in keys.words() { tab.press(key) }
}

test "whatever is done in either of two tabs, both show the tower that a reload would" {
  set_time_limit(240s)
  tabs = [open_game(), open_game()]
  var rng = random.new(1)
  for _ in 0..30 {
    tinker(tabs[rng.below(2)], edit rng)
    wait(200ms)
    expect tower(tabs[0]) == tower(tabs[1])
  }

  tabs[0].reload()
  expect tower(tabs[0]) == tower(tabs[1]) and tower(tabs[0]) != "An empty table"
}
