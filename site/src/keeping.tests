// Homemade pictures in the album.
import test_tabs { css, wait }
import ./progress { store_progress }
import ./rules/sample_towers { cup }
import ./steps {
  drops_left, heading, hold_squeeze, homemade_count, numbered_titles, open_mess, open_game, supply,
  take_down, tower, win_by_peeking,
}

with test_tabs

test "pictures that share a title, even with ours, each have their own tower, Undo and mark" {
  set_time_limit(120s)
  tab = open_mess(titles: ["Fizz!", "Fizz!"])
  tab.click("Fizz!")
  tab.click(supply("cork"))
  tab.click("Fizz!, picture 15")
  expect tower(tab) == "An empty table" and tab.is_disabled("Undo")
  win_by_peeking(tab)
  won = "cork at -48, 0; purple cup at 48, 0; cork at -44, 48; purple cup at -24, 96"
  tab.click("Next picture")
  expect tower(tab) == "An empty table"
  tab.click(supply("cup"))
  tab.reload()
  expect tower(tab) == "purple cup at 0, 0" and tab.texts(css(".album .solved")) == ["15"]
  tab.click("Fizz!, picture 15, solved")
  expect tower(tab) == won
  tab.click("Fizz!")
  expect tower(tab) == "cork at 0, 0"
}

test "the last picture has no next one" {
  set_time_limit(120s)
  tab = open_mess(titles: ["Only"])
  tab.click("Only, picture 15")
  win_by_peeking(tab)
  expect not tab.is_visible("Next picture")
}

test "all of a full album is in view on a phone, and so is the whole of a wide title" {
  set_time_limit(120s)
  widest = "W".repeat(30)
  tab = open_mess(titles: numbered_titles(29) + [widest])
  width = each(320, 900, 1280)
  tab.resize(width, 740)
  tab.click("{widest}, picture 44")
  wait(400ms)
  boxes = tab.bounding_boxes(css(".album button"))
  expect boxes.size == 45
  expect boxes.all(box => box.x >= 0.0 and box.x + box.width <= F64(width) and box.width >= 30.0)
  expect heading(tab) == widest and not tab.overflows_horizontally(css(".brief h2"))
  expect not tab.overflows_horizontally(css("html"))
}

test "the bracket keys turn the pages, and go round at the ends" {
  set_time_limit(120s)
  tab = open_mess(titles: numbered_titles(30))
  for (key, title) in [("]", "No. 1"), ("[", "Your Own Mess"), ("[", "The Leaning Pink Tower")] {
    tab.press(key)
    expect heading(tab) == title
  }

  tab.press_in("First Blush", "enter")
  tab.press("[")
  expect heading(tab) == "No. 30"
}

test "a picture is taken down only after a yes, with its tower and mark, and ours can't be" {
  set_time_limit(120s)
  tab = open_mess(titles: ["Fizz!"])
  store_progress(tab, [("id 0", [cup(8)]), ("Fizz!", [cup(8)])], solved: ["id 0", "Fizz!"])
  tab.click("Fizz!, picture 15, solved")
  tab.click("Take it down")
  tab.click("Keep it")
  expect homemade_count(tab) == 1 and tower(tab) == "purple cup at 8, 0"
  take_down(tab)
  expect heading(tab) == "Your Own Mess" and not tab.is_visible("Take it down")
  tab.reload()
  expect homemade_count(tab) == 0 and heading(tab) == "Your Own Mess"
  expect tab.stored(:local, "leaning-pink-tower")?.contains("id 0") == false
  tab.click("Fizz!, solved")
  expect tower(tab) == "purple cup at 8, 0" and not tab.is_visible("Take it down")
}

test "a take-down sends a tab that showed it to the blank page, and leaves a later picture's alone" {
  set_time_limit(120s)
  tab = open_mess(titles: numbered_titles(3))
  (same, later) = (open_game(), open_game())
  for viewer in [tab, same] { viewer.click("No. 1, picture 15") }
  later.click("No. 2, picture 16")
  later.click(supply("cup"))
  hold_squeeze(later, 1s)
  left = drops_left(later)

  // The second tab's question is about No. 1, even though that has gone when it's answered.
  same.click("Take it down")
  take_down(tab)
  wait(400ms)
  same.click("Yes, take it down")
  wait(400ms)
  expect heading(same) == "Your Own Mess" and heading(later) == "No. 2"
  expect drops_left(later) == left and not later.is_disabled("Undo")
  later.click(supply("cork"))
  wait(400ms)
  for (name, built) in [
    ("No. 2, picture 15", "cork at -44, 0; purple cup at 0, 0"),
    ("No. 3, picture 16", "An empty table"),
  ] {
    tab.click(name)
    expect tower(tab) == built
  }
}
