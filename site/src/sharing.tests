// Handing a picture to a friend.
import test_tabs { BrowserTab, becomes_true, css, open_tab, wait }
import ./rules/design { Design }
import ./rules/sample_towers { cup, design_of, fizz, touchy, two_cups }
import ./rules/titles { Title }
import ./steps {
  follow, heading, homemade_count, link_to, numbered_titles, open_game, open_mess, refusal, supply,
  take_down, tower,
}

with test_tabs

const zoe: Title = "Zoë's 2 cups"

fn all_saved(tab: BrowserTab) -> List<Text?> {
  tab.stored_keys(:local).map(key => tab.stored(:local, key))
}

test "a copied link gives a friend the picture, once, and it stays gone when it's taken down" {
  set_time_limit(120s)
  maker = open_mess(titles: [zoe])
  maker.click("{zoe}, picture 15")
  maker.click(supply("cork"))
  maker.click("Copy link")
  expect maker.is_visible("Copied. Now send it to a friend.")
  address = maker.copied() else panic("nothing was copied")
  (origin, some(code)) = address.cut('#') else panic("it has no fragment")
  expect origin.starts_with("http") and origin.ends_with("/")
  friend = open_tab("/", browser: "friend")
  follow(friend, "/#{code}")
  expect heading(friend) == zoe and tower(friend) == "An empty table"
  expect friend.name_of(css(".taped canvas")) == maker.name_of(css(".taped canvas"))
  expect friend.texts(css(".supply")) == ["cup 2", "cork 2"]
  expect friend.count(css(".album .solved, dialog")) == 0
  friend.click(supply("cup"))
  friend.click("First Blush")
  follow(friend, "/#{code}")
  friend.reload()
  expect homemade_count(friend) == 1 and heading(friend) == zoe
  expect tower(friend) == "purple cup at 0, 0"
  take_down(friend)
  friend.reload()
  wait(2s)
  expect homemade_count(friend) == 0

  // If it's sent again after that, it starts over.
  follow(friend, "/#{code}")
  expect heading(friend) == zoe and tower(friend) == "An empty table"
}

test "a link that's damaged, unfair or too large gets a sentence, and changes nothing" {
  set_time_limit(120s)
  tab = open_mess(fizz, titles: [zoe])
  tab.click("{zoe}, picture 15")
  tab.click(supply("cup"))
  (before, whole) = (all_saved(tab), link_to(zoe, design_of(two_cups)))
  ten_cups = design_of(List.filled_by(10, i => cup(64 * i - 288)))
  recolored = Design { solution: two_cups, hues: [:blue_green, :pink] }
  for (address, reason) in [
    (whole[..whole.size / 2], damaged),
    ("/#%E0%A4%A", damaged),
    (link_to("Touchy", design_of(touchy)), unfair),
    (link_to(zoe, recolored), unfair),
    (link_to("Ten", ten_cups), too_much),
  ] {
    follow(tab, address)
    expect refusal(tab) == reason
    tab.click("OK")
    expect all_saved(tab) == before and homemade_count(tab) == 1 and tab.count(css("dialog")) == 0
    expect heading(tab) == zoe and tower(tab) == "purple cup at 0, 0"
  }
}

test "a full album refuses a new link, opens a known one, and has room after a take-down" {
  set_time_limit(120s)
  tab = open_mess(titles: numbered_titles(30))
  before = all_saved(tab)
  follow(tab, link_to("Fizz!", design_of(fizz)))
  expect refusal(tab) == album.no_room and all_saved(tab) == before
  follow(tab, link_to("No. 12", design_of(two_cups)))
  expect heading(tab) == "No. 12" and homemade_count(tab) == 30 and tab.count(css("dialog")) == 0
  take_down(tab)
  follow(tab, link_to("Fizz!", design_of(fizz)))
  expect heading(tab) == "Fizz!" and tab.is_visible("Fizz!, picture 44")
}

test "tabs that open links at once hang each picture once, and leave a builder's tab alone" {
  set_time_limit(480s)
  builder = open_game()
  links = [two_cups, two_cups, fizz].map(stack => link_to("Same", design_of(stack)))
  tabs = links.map(address => open_tab(address))
  expect tabs.all(tab => tab.count(css("progress")) == 1)
  for name in ["cup", "cork"] {
    builder.click(supply(name))
    wait(400ms)
  }

  expect becomes_true(10s, () => tabs.all(tab => heading(tab) == "Same"))
  wait(400ms)
  expect homemade_count(builder) == 2 and heading(builder) == "First Blush"
  expect tower(builder) == "cork at -44, 0; purple cup at 0, 0" and not builder.is_disabled("Undo")
}

test "a link's check can be canceled" {
  set_time_limit(120s)
  tab = open_tab(link_to(zoe, design_of(two_cups)))
  tab.click("Cancel")
  wait(2s)
  expect tab.address() == "/" and homemade_count(tab) == 0 and tab.count(css("dialog")) == 0
}

data NoClipboard {}

NoClipboard is Copier {
  fn write(self, text: Str) -> Copier.write { :refused }
}

test "a link that can't be copied is shown" with Copier = NoClipboard {} {
  set_time_limit(120s)
  tab = open_mess(titles: [zoe])
  tab.click("{zoe}, picture 15")
  tab.click("Copy link")
  expect tab.value("Link").ends_with(link_to(zoe, design_of(two_cups))) and tab.is_focused("Link")
  expect tab.is_visible("It couldn't be copied, so here it is.")
}
