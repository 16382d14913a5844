import test_tabs { BrowserTab, css, open_tab, role, wait }

with test_tabs

fn open_game() -> BrowserTab {
  tab = open_tab("/")
  tab.set_frame_rate(5)
  wait(400ms)
  tab
}

fn status(tab: BrowserTab) -> Text { tab.texts(css(".verdict")).join("") }
fn drops_left(tab: BrowserTab) -> Text { tab.texts(css("#squeeze small")).join("") }

fn hold_squeeze(tab: BrowserTab, time: Duration) {
  tab.point_at(css("#squeeze"), 100.0, 30.0)
  tab.pointer_down()
  wait(time)
  tab.pointer_up()
}

test "the lemon drips at the chosen pace while it's held, and a retry fills it at once" {
  tab = open_game()
  expect drops_left(tab) == "100 drops left" and tab.is_disabled("Try again")
  tab.type("Drops a second", "2")

  // One drop comes at once, and four more in the next two seconds.
  hold_squeeze(tab, 2200ms)
  wait(2s)
  expect drops_left(tab) == "95 drops left"
  expect status(tab) == "Squeeze until the lemon is dry. You can rest whenever you like."
  tab.click("Try again")
  expect drops_left(tab) == "100 drops left"
}
