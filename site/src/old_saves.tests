// Saves and links that older versions wrote. Their text is literal, so that it can't change along
// with the code.
import test_tabs { BrowserTab, css, open_blank_tab, wait }
import ./steps {
  follow, heading, homemade_count, kitchen, load, open_game, our_kitchens, refusal, tower,
}

with test_tabs

test "what an older page saved still opens, and turning the page doesn't write over it" {
  set_time_limit(120s)
  tab = open_blank_tab()
  saved = `{"last_open":"Fizz!","solved":["Fizz!"],"towers":{"Fizz!":[{"kind":"cup","x":8}]}}`
  tab.store(:local, "leaning-pink-tower", saved)
  tab.visit("/")
  expect tab.texts(css("h2")) == ["Fizz!"] and tab.texts(css(".album .solved")) == ["7"]
  expect tower(tab) == "purple cup at 8, 0"
  tab.click("The Slide")
  tab.reload()
  expect tab.texts(css("h2")) == ["The Slide"] and tab.stored(:local, "leaning-pink-tower") == saved
}

// Opens a picture of `two_cups` that was hung when every picture had the great table.
fn open_old_album(saved: Str) -> BrowserTab {
  tab = open_blank_tab()
  hung = `{"hung":[{"id":"old","code":"010402000101008c74757a0000000000005a6fc3ab277320322063757073b5c3b6c1"}]}`
  tab.store(:local, "leaning-pink-tower-wall", hung)
  tab.store(:local, "leaning-pink-tower", saved)
  load(tab)
  tab.click("Zoë's 2 cups, picture 15, solved")
  wait(400ms)
  tab
}

test "a link that was sent before there were small tables opens on one" {
  set_time_limit(120s)
  tab = open_blank_tab()
  follow(tab, "/#010402000101008c74757a0000000000005a6fc3ab277320322063757073b5c3b6c1")
  expect heading(tab) == "Zoë's 2 cups"
  homemade = kitchen(tab)
  expect homemade == our_kitchens(tab).0
}

test "so does a picture that was already hanging, with its tower and its solved mark" {
  set_time_limit(120s)
  tab = open_old_album(
    `{"solved":["old"],"towers":{"old":[{"kind":"cup","x":48},{"kind":"cork","x":-48},{"kind":"cork","x":-44},{"kind":"cup","x":-24}]}}`
  )
  expect tower(tab) == "cork at -48, 0; purple cup at 48, 0; cork at -44, 48; purple cup at -24, 96"
  homemade = kitchen(tab)
  expect homemade == our_kitchens(tab).0 and tab.texts(css(".album .solved")) == ["15"]
}

test "a tower that was saved on the great table keeps it, in every tab, for as long as it needs it" {
  set_time_limit(120s)
  tab = open_old_album(
    `{"solved":["old"],"towers":{"old":[{"kind":"cork","x":-48},{"kind":"cup","x":340}]}}`
  )
  built = "cork at -48, 0; purple cup at 340, 0"
  expect tower(tab) == built
  other = open_game()
  (small, _, great) = our_kitchens(other)
  other.click("Zoë's 2 cups, picture 15, solved")
  expect [tab, other].all(it => tower(it) == built and kitchen(it) == great)
  tab.click("Clear")
  expect [tab, other].all(it => kitchen(it) == small and tower(it) == "An empty table")
  for button in ["First Blush", "Zoë's 2 cups, picture 15, solved", "Undo"] { tab.click(button) }
  expect [tab, other].all(it => kitchen(it) == great and tower(it) == built)
  tab.reload()
  expect tower(tab) == built
}

// These passed before the check tried nudges and watched for a tilt.
const old_nudge = "01050400000100008169747f750000000000010001004e7564676526ae24b7"
const old_flat = "0103020001006266740200000002466c6174c2dcccb3"

test "an old link that today's check refuses hangs nothing in a new browser" {
  set_time_limit(120s)
  tab = open_blank_tab()
  follow(tab, "/#{each(old_nudge, old_flat)}")
  expect refusal(tab) == "This link's picture didn't pass the check for a fair puzzle."
    and homemade_count(tab) == 0
  expect tab.stored(:local, "leaning-pink-tower-wall") is none
}

test "where such a picture already hangs, it keeps its tower and mark, and its link opens it" {
  set_time_limit(120s)
  hung = `{"hung":[{"id":"a","code":"01050400000100008169747f750000000000010001004e7564676526ae24b7"},{"id":"b","code":"0103020001006266740200000002466c6174c2dcccb3"}]}`
  saved =
    `{"solved":["a","b"],"towers":{"a":[{"kind":"cup","x":4}],"b":[{"kind":"cork","x":-104}]}}`
  tab = open_blank_tab()
  tab.store(:local, "leaning-pink-tower-wall", hung)
  tab.store(:local, "leaning-pink-tower", saved)
  for (code, title, built) in [
    (old_nudge, "Nudge", "purple cup at 4, 0"),
    (old_flat, "Flat", "cork at -104, 0"),
  ] {
    follow(tab, "/#{code}")
    expect heading(tab) == title and tower(tab) == built and tab.count(css("dialog")) == 0
    expect homemade_count(tab) == 2 and tab.texts(css(".album .solved")) == ["15", "16"]
  }

  expect tab.stored(:local, "leaning-pink-tower-wall") == hung
  expect tab.stored(:local, "leaning-pink-tower") == saved
}
