// A tower that someone has built is never lost, unless they change it and leave it changed.
import test_tabs { wait }
import ./steps { open_game, supply, tower }

with test_tabs

test "a stray Undo in a tab that was left open doesn't erase the tower built in another" {
  set_time_limit(120s)
  (forgotten, tab) = (open_game(), open_game())
  tab.click(supply("cup"))
  wait(400ms)
  forgotten.press("ctrl+z")
  tab.reload()
  expect tower(tab) == "purple cup at 0, 0"
}
