import ./design { Design }
import ./designs { approved, cork, cup, design_of, fizz, two_cups }

fn ids(wall: Wall) -> List<Text> { wall.pages().map(page => page.id) }

test "pictures hang in order, whatever they're called, and come down one at a time" {
  var wall = Wall()
  for id in ["a", "b", "c"] { _ = wall.hang(id, "Fizz!", approved(fizz)) }
  expect wall.pages().all(page => page.picture == design_of(fizz).picture(title: "Fizz!"))
  wall.take_down("a")
  wall.take_down("never hung")
  expect ids(wall) == ["b", "c"]
}

test "a 31st picture is refused until one is taken down" {
  var wall = Wall()
  passed = approved(two_cups)
  for i in 0..30 { expect wall.hang("{i}", "Two", passed)?.id == "{i}" }
  full = copy wall
  expect wall.hang("extra", "Two", passed) is none and wall == full
  wall.take_down("7")
  expect wall.hang("extra", "Two", passed) is not none and ids(wall).last() == "extra"
}

test "a saved picture that's been tampered with is left out, and the others stay" {
  var wall = Wall()
  for id in ["a", "b"] { _ = wall.hang(id, "Two", approved(two_cups)) }
  wall.hung[0].code = wall.hung[0].code.replace("8c", "8d")
  expect ids(wall) == ["b"]
}

test "a picture is found by its title and its tower, in whatever order that was put together" {
  var wall = Wall()
  _ = wall.hang("a", "Fizz!", approved(fizz))
  _ = wall.hang("b", "Fizz!", approved(two_cups))
  reordered = design_of(two_cups[1..] + two_cups[..1])
  expect wall.find(Titled { title: "Fizz!", design: reordered })?.id == "b"
  expect wall.find(Titled { title: "fizz!", design: reordered }) is none
  design = each(
    design_of([cup(20)] + two_cups[1..]),
    design_of(two_cups + [cork(200)]),
    design_of([cup(48), cork(-44), cork(-48), cup(-24)]),
    Design { solution: two_cups, hues: [:blue_green, :pink] },
  )

  expect wall.find(Titled { title: "Fizz!", design }) is none
}
