// Playing our pictures with a mouse and the keys.
import test_tabs { becomes_true, css, role, wait }
import ./rules/pieces { Kind, Piece }
import ./rules/sample_towers { cork, cup }
import ./steps {
  build_first_tower, color_near, color_of_patch, drag_in, drops_left, great_scene, hold_squeeze,
  open_game, open_mess, pixel, point, status, supply, tower,
}

with test_tabs

test "README.md's steps win picture 1" {
  set_time_limit(120s)
  tab = open_game()
  for (name, keys) in [
    ("cork", "shift+left shift+left"),
    ("cork", "shift+left shift+left"),
    ("cup", "shift+left up"),
    ("cup", "shift+right shift+right"),
  ] {
    tab.click(supply(name))
    for key in keys.words() { tab.press(key) }
  }

  expect tower(tab) == "cork at -48, 0; purple cup at 48, 0; cork at -48, 48; purple cup at -24, 96"
  hold_squeeze(tab, 10s)
  expect drops_left(tab) == "0 drops left"
  expect becomes_true(8s, () => status(tab) == "Just like the picture!")
}

test "the lemon drips at the chosen pace while it's held, and a retry fills it at once" {
  set_time_limit(120s)
  tab = open_game()
  expect drops_left(tab) == "100 drops left" and tab.is_disabled("Try again")
  tab.type("Drops a second", "2")

  // One drop comes at once, and four more in the next two seconds.
  hold_squeeze(tab, 2200ms)
  wait(2s)
  expect drops_left(tab) == "95 drops left"
  expect status(tab) == "Squeeze until the lemon is dry. You can rest whenever you like."
  tab.click("Try again")
  expect drops_left(tab) == "100 drops left"
}

test "a leaning tower is dragged together, and holding the lemon turns both cups pink" {
  set_time_limit(120s)
  tab = open_game()
  expect status(tab) == "Stand a cup in each dashed outline: 2 to go."
  build_first_tower(tab, -44.0)
  expect tower(tab) == "cork at -44, 0; purple cup at 48, 0; cork at -44, 48; purple cup at -24, 96"
  expect tab.texts(css(".supply b")) == ["0", "0"]
  expect status(tab) == "Every cup is in its place. Now hold the lemon to squeeze it."
  wait(1s)
  expect color_near(tab, 66.0, 12.0) == "purple" and color_near(tab, 68.0, 42.0) == "none"
  expect color_near(tab, 90.0, -6.0) == "none"
  point(tab, -14.0, 244.0)
  tab.pointer_down()
  wait(18s)
  tab.pointer_up()
  expect status(tab) == "Just like the picture!"

  // The low cup has filled to its brim, and has run over into a puddle.
  expect color_near(tab, 66.0, 12.0) == "pink" and color_near(tab, 68.0, 42.0) == "pink"
  expect color_near(tab, 90.0, -6.0) == "pink"
}

test "a straight tower fails, and changing it starts a fresh try" {
  set_time_limit(120s)
  tab = open_game()
  build_first_tower(tab, -24.0)
  hold_squeeze(tab, 15s)
  expect status(tab) == "Not quite: 1 of 2 right. A cup that should be pink is purple."
  point(tab, 48.0, 30.0)
  tab.pointer_down()
  tab.pointer_up()
  expect drops_left(tab) == "0 drops left"
  tab.click("Nudge right")
  expect drops_left(tab) == "100 drops left"
  expect tower(tab) == "cork at -24, 0; purple cup at 52, 0; cork at -24, 48; purple cup at -24, 96"
}

test "a piece that's dragged off the table goes back in the tray, and Undo brings it back" {
  set_time_limit(120s)
  tab = open_game()
  tab.click("Add cup, 2 left")
  point(tab, 0.0, 30.0)
  tab.pointer_down()
  tab.point_at(supply("cork"), 20.0, 20.0)
  tab.pointer_up()
  expect tower(tab) == "An empty table" and tab.is_visible("Add cup, 2 left")
  tab.click("Undo")
  expect tower(tab) == "purple cup at 0, 0"
  tab.click("Clear")
  expect tower(tab) == "An empty table"
}

test "a piece that would be too high is refused, with a reason" {
  set_time_limit(120s)
  tab = open_game()
  for name in ["cork", "cork", "cup", "cup"] { drag_in(tab, name, 0.0, 250.0) }
  expect status(tab) == "That won't fit there." and tab.is_visible("Add cup, 1 left")
}

test "soda turns the cup that it's dropped in, and can be taken out again" {
  set_time_limit(120s)
  tab = open_game()
  tab.click("Fizz!")
  tab.click("Add baking soda, 1 left")
  expect status(tab).starts_with("Soda goes in a cup")
  drag_in(tab, "cup", 72.0, 30.0)
  drag_in(tab, "cup", -72.0, 30.0)
  drag_in(tab, "baking soda", 60.0, 70.0)
  wait(1s)
  expect tower(tab) == "purple cup at -72, 0; blue-green cup at 72, 0"
  expect color_near(tab, 90.0, 12.0) == "blue-green" and color_near(tab, -54.0, 12.0) == "purple"
  tab.click("No soda")
  expect tab.is_visible("Add baking soda, 1 left")
}

test "the solution that's offered for a picture wins in a real browser" {
  set_time_limit(240s)
  tab = open_game()
  tab.resize(400, 900)
  tab.set_frame_rate(4)
  tab.type("Drops a second", "20")
  for _ in 0..14 {
    tab.click("Peek")
    tab.click("Build it for me")
    hold_squeeze(tab, 6s)
    expect becomes_true(20s, () => status(tab) == "Just like the picture!")
    tab.click("Next picture")
  }

  expect tab.count(css(".album .solved")) == 14
  expect tab.texts(css("h2")) == ["Your Own Mess"] and not tab.is_visible("Peek")
  expect not tab.overflows_horizontally(css("html"))
}

test "the first picture can be solved with the keyboard alone" {
  set_time_limit(120s)
  tab = open_game()
  for (name, keys) in [
    ("cork", "shift+left shift+left right"),
    ("cork", "shift+left shift+left right"),
    ("cup", "shift+left up"),
    ("cup", "shift+right shift+right"),
  ] {
    tab.press_in(supply(name), "enter")
    for key in keys.words() { tab.press(key) }
  }

  expect tower(tab) == "cork at -44, 0; purple cup at 48, 0; cork at -44, 48; purple cup at -24, 96"
  tab.press("s")
  expect becomes_true(20s, () => status(tab) == "Just like the picture!")
  tab.press("r")
  expect drops_left(tab) == "100 drops left"
}

test "a squeeze by the space bar stops when the focus goes elsewhere" {
  set_time_limit(120s)
  tab = open_game()
  tab.focus(css("#squeeze"))
  tab.key_down("space")
  wait(1s)
  tab.click("How to play")
  tab.key_up("space")
  left = drops_left(tab)
  wait(1s)
  expect left != "100 drops left" and drops_left(tab) == left
}

test "Escape calls a drag off, and so does putting the piece back in the middle of it" {
  set_time_limit(120s)
  tab = open_game()
  tab.click("Add cup, 2 left")
  for (key, outcome) in [("escape", "purple cup at 0, 0"), ("backspace", "An empty table")] {
    point(tab, 0.0, 30.0)
    tab.pointer_down()
    point(tab, 100.0, 30.0)
    tab.press(key)
    wait(400ms)
    tab.pointer_up()
    expect tower(tab) == outcome
  }
}

test "random clicks and keys break nothing" {
  set_time_limit(120s)
  open_game().run_random_steps(60)
}

test "the child's picture, and the star on a cup, show the colors that are wanted" {
  set_time_limit(120s)
  tab = open_game()
  tab.click("Fizz!")
  wait(1s)

  // These are the foreheads of three cups in a row, and of one more high over the first.
  patches = [(102.0, 188.0), (158.0, 190.0), (218.0, 192.0), (133.0, 103.0)]
  drawn = patches.map(patch => color_of_patch(tab, css(".taped canvas"), patch.0, patch.1))
  expect drawn == ["blue-green", "pink", "blue-green", "pink"]
  drag_in(tab, "cup", 72.0, 30.0)
  drag_in(tab, "cup", 180.0, 30.0)
  wait(1s)
  expect color_near(tab, 70.0, 48.0) == "blue-green" and color_near(tab, 178.0, 48.0) == "none"
  tab.click("Not Those Two")
  wait(1s)
  expect color_of_patch(tab, css(".taped canvas"), 211.0, 189.0) == "purple"
}

test "a teapot misses its cup once it's turned around" {
  set_time_limit(120s)
  tab = open_game()
  tab.click("Short and Stout")
  tab.click("Peek")
  tab.click("Build it for me")
  tab.press("n")
  tab.click("Turn")
  tab.type("Drops a second", "20")
  hold_squeeze(tab, 6s)
  expect becomes_true(
    20s,
    () => status(tab) == "Not quite: 2 of 3 right. A cup that should be pink is purple.",
  )
}

test "a click on the outermost ink of any piece picks it" {
  set_time_limit(240s)
  piece = Piece { kind: each(Kind.all.filter(kind => not kind.is_fixture())), x: 0 }
  tab = open_mess([piece])
  wait(1s)
  (middle, _) = pixel(tab, 0.0, 0.0, width: great_scene)
  for share in [0.3, 0.7] {
    (_, down) = pixel(tab, 0.0, share * F64(piece.kind.height), width: great_scene)
    for side in [-1.0, 1.0] {
      var out = F64(piece.kind.width) / 2.0 + 48.0
      while tab.color_at(css("#tower"), middle + side * out, down).a == 0 { out -= 3.0 }
      tab.point_at(css("#tower"), middle + side * out, down)
      tab.pointer_down()
      tab.pointer_up()
      expect tab.is_visible(role(:group, "The selected {piece.kind.label}"))
      tab.press("escape")
      wait(400ms)
    }
  }
}

test "the down arrow puts a cup under its cork, and a refusal shows for a few seconds" {
  set_time_limit(120s)
  tab = open_mess([cork(0), cup(0)])
  for key in ["n", "n", "down"] { tab.press(key) }
  swapped = "purple cup at 0, 0; cork at 0, 60"
  expect tower(tab) == swapped
  tab.press("down")
  expect tower(tab) == swapped and status(tab) == "That won't fit there."
  wait(3s)
  expect status(tab) == "That won't fit there."
  wait(2s)
  expect status(tab) == "Build whatever you like, and then squeeze."
}

test "turning the page ends a peek and keeps the pace, which a reload forgets" {
  set_time_limit(120s)
  tab = open_game()
  tab.type("Drops a second", "3")
  tab.click("Peek")
  expect tab.is_visible("Build it for me")
  for title in ["Not Those Two", "First Blush"] {
    tab.click(title)
    expect not tab.is_visible("Build it for me") and tab.value("Drops a second") == "3"
  }

  tab.reload()
  expect tab.value("Drops a second") == "10"
}

test "the ? button lists the keys until Escape is pressed, and the ? key opens nothing" {
  set_time_limit(120s)
  tab = open_game()
  tab.press("?")
  expect tab.count(css("dialog")) == 0
  tab.click("How to play")
  expect tab.texts(css("dialog h2")) == ["How to play"]
  expect commands.all.all(command => tab.has_text(css("dialog"), command.label))
  tab.press("escape")
  expect tab.count(css("dialog")) == 0
}
