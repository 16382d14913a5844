import ./designs { approved, design_of, fizz, two_cups }

fn ids(wall: Wall) -> List<Text> { wall.pages().map(page => page.id) }

test "pictures hang in order, whatever they're called, and come down one at a time" {
  var wall = Wall()
  for id in ["a", "b", "c"] { _ = wall.hang(id, "Fizz!", approved(fizz)) }
  expect wall.pages().all(page => page.picture == design_of(fizz).picture(title: "Fizz!"))
  wall.take_down("a")
  wall.take_down("never hung")
  expect ids(wall) == ["b", "c"]
}

test "a 31st picture is refused until one is taken down" {
  var wall = Wall()
  passed = approved(two_cups)
  for i in 0..30 { expect wall.hang("{i}", "Two", passed)?.id == "{i}" }
  full = copy wall
  expect wall.hang("extra", "Two", passed) is none and wall == full
  wall.take_down("7")
  expect wall.hang("extra", "Two", passed) is not none and ids(wall).last() == "extra"
}

test "a saved picture that's been tampered with is left out, and the others stay" {
  var wall = Wall()
  for id in ["a", "b"] { _ = wall.hang(id, "Two", approved(two_cups)) }
  wall.hung[0].code = wall.hung[0].code.replace("8c", "8d")
  expect ids(wall) == ["b"]
}
