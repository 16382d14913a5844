// Making a picture on the blank page.
import test_tabs { BrowserTab, becomes_true, css, role, wait }
import ./progress { store_progress }
import ./rules/pieces { Piece }
import ./rules/sample_towers {
  at, climbing, cork, cup, fizz, flat, hasty, nearly_straight, one_change, toppling, touchy,
  two_cups,
}
import ./steps {
  drag_in, finish_try, great_scene, heading, homemade_count, name_it, numbered_titles, open_game,
  open_mess, pass_check, status, supply, take_down, tower, win_by_peeking,
}

with test_tabs

test "a tower becomes a picture that opens unsolved and empty, and the blank page keeps it" {
  set_time_limit(120s)
  tab = open_mess(two_cups)
  (built, other) = (tower(tab), open_game())
  expect not tab.is_visible("Make it a picture")
  finish_try(tab)
  pass_check(tab)
  for (typed, problem) in [
    ("   ", "Give your picture a title."),
    ("é".repeat(31), "A title can have 30 characters, and this has 31."),
  ] {
    name_it(tab, typed)
    expect tab.texts(css("dialog p")) == [problem] and homemade_count(tab) == 0
  }

  name_it(tab, "  Zoë's 2 cups ")
  expect heading(tab) == "Zoë's 2 cups" and tab.count(css(".brief h2 svg")) == 0
  expect tab.name_of(css(".taped canvas")) == "A child's picture of cups. From the top: pink, pink"
  expect tab.is_visible("Add cup, 2 left") and tab.texts(css(".supply b")) == ["2", "2"]
  expect tower(tab) == "An empty table" and tab.count(css(".album .solved")) == 0
  expect status(tab) == "Stand a cup in each dashed outline: 2 to go."
  wait(400ms)
  expect other.is_visible("Zoë's 2 cups, picture 15") and heading(other) == "Your Own Mess"
  tab.reload()
  expect heading(tab) == "Zoë's 2 cups"
  tab.click("Your Own Mess")
  expect tower(tab) == built
}

test "making, winning and taking down another Fizz! leaves picture 7 as it was" {
  set_time_limit(120s)
  tab = open_mess(fizz)
  tab.click("Fizz!")
  tab.click(supply("cork"))
  tab.click("Your Own Mess")
  finish_try(tab)
  pass_check(tab)
  name_it(tab, "Fizz!")
  expect tab.texts(css(".supply")) == ["cup 4", "cork 1", "soda 1"]
  win_by_peeking(tab)
  tab.click("Fizz!")
  expect tower(tab) == "cork at 0, 0" and tab.texts(css(".album .solved")) == ["15"]
  tab.click("Fizz!, picture 15, solved")
  take_down(tab)
  tab.click("Fizz!")
  expect tower(tab) == "cork at 0, 0" and tab.count(css(".album .solved")) == 0
}

test "a title that only looks empty is hung, and making a picture twice hangs it twice" {
  set_time_limit(120s)
  tab = open_mess(two_cups)
  for count in 1..=2 {
    tab.click("Your Own Mess")
    finish_try(tab)
    pass_check(tab)
    name_it(tab, "\u{2800}")
    expect heading(tab) == "\u{2800}" and homemade_count(tab) == count
  }
}

test "a tower that's refused gets a sentence, and stays as it was" {
  set_time_limit(120s)
  (mess, reason) = each(
    (toppling, "A cup fell, "),
    (one_change, "Only one cup changed color, "),
    (nearly_straight, "It needs no lean, since it also wins when it's straightened, "),
    (flat, "It needs no lean, since no piece tilts as much as three degrees "),
    (hasty, "It loses at pace 1 of 20 "),
    (touchy, "It loses at pace 1 with the picked cork a notch to the right, "),
  )

  tab = open_mess(mess)
  built = tower(tab)
  finish_try(tab)
  tab.click("Make it a picture")
  wait(5s)
  expect status(tab).starts_with(reason) and homemade_count(tab) == 0
  expect tab.is_visible(role(:group, "The selected cork")) == (mess == touchy)
  tab.click("Try again")
  expect status(tab) == "Build whatever you like, and then squeeze." and tower(tab) == built
}

// Squeezes a tower on the blank page, and waits for the check to refuse it.
fn open_refused(mess: [Piece]) -> BrowserTab {
  tab = open_mess(mess)
  finish_try(tab)
  tab.click("Make it a picture")
  expect becomes_true(10s, () => tab.count(css("progress")) == 0)
  tab
}

test "a tower that loses at paces 13, 19 and 20 is refused for the slowest of them" {
  set_time_limit(120s)
  tab = open_refused([cup(100), cup(8), cork(8), at(:spoon, 16), cork(-104), cork(-104), cup(-92)])
  expect status(tab)
    == "It loses at pace 13 of 20 on the slider, so watch it at that pace, and mend what goes wrong."
}

test "a lone cork is refused for changing no cup" {
  set_time_limit(120s)
  expect status(open_refused([cork(0)]))
    == "No cup changed color, and a picture needs two, so tip one into another."
}

test "a slip that loses at pace 20 is named with its piece and its side" {
  set_time_limit(120s)
  tab = open_refused([
    cup(100), cup(24), cork(12), at(:spoon, 16), cork(-104), cork(-104), cup(-92),
  ])
  expect status(tab)
    == "It loses at pace 20 with the picked spoon a notch to the left, so leave more room for that slip."
  expect tab.is_visible(role(:group, "The selected spoon"))
}

test "the earliest piece's slip is named, though a later one's loses at a slower pace" {
  set_time_limit(120s)
  tab = open_refused([cup(100), cup(8), cork(16), at(:spoon, 16), cork(-104), cork(-96), cup(-88)])
  expect status(tab)
    == "It loses at pace 10 with the picked cork a notch to the right, so leave more room for that slip."
  tab.click("Nudge right")
  expect tower(tab).contains("cork at 20, 60")
}

test "a tower that's dragged together and loses after one nudge has that piece picked" {
  set_time_limit(120s)
  tab = open_mess()
  for piece in climbing {
    drag_in(tab, piece.kind.label, F64(piece.x), 250.0, width: great_scene)
  }

  finish_try(tab)
  tab.click("Make it a picture")
  wait(5s)
  expect status(tab).contains(" with the picked cup a notch to the right, ")
  tab.click("Nudge right")
  expect tower(tab).contains("cup at -88, 48")
}

test "a check shows its progress, and a change, a retry or a turn of the page abandons it" {
  set_time_limit(120s)
  tab = open_mess(two_cups)
  finish_try(tab)
  tab.click("Make it a picture")
  wait(200ms)
  expect status(tab) == "Checking that it's a fair puzzle…"
  expect 0.1 < (tab.attribute(css("progress"), "value")?.to_float() else 0.0) < 0.9
  match each("change", "retry", "turn", "another tab") {
    "change" => tab.click(supply("cork"))
    "retry" => tab.click("Try again")
    "turn" => tab.click("First Blush")
    else => store_progress(tab, [])
  }

  wait(3s)
  expect tab.count(css("progress, dialog")) == 0 and homemade_count(tab) == 0
}

test "a 31st picture is refused, even if the album fills up while it's being named" {
  set_time_limit(120s)
  tab = open_mess(two_cups, titles: numbered_titles(29))
  other = open_game()
  for maker in [tab, other] {
    finish_try(maker)
    pass_check(maker)
  }

  name_it(other, "Thirtieth")
  name_it(tab, "One too many")
  full = "The album is full, so take one of its 30 homemade pictures down to make room."
  expect tab.texts(css("dialog p")) == [full]
  tab.click("Cancel")
  tab.click("Make it a picture")
  expect status(tab) == full and homemade_count(tab) == 30
  expect tab.is_visible("No. 1, picture 15") and tab.is_visible("Thirtieth, picture 44")
  take_down(other)
  wait(400ms)
  pass_check(tab)
  name_it(tab, "Room again")
  expect homemade_count(tab) == 30 and tab.is_visible("Room again, picture 44")
}
