import ./design { Design }
import ./sample_towers { approved, cork, cup, design_of, fizz, two_cups }

fn ids(album: Album) -> List<Text> { album.pages().map(page => page.id) }

test "pictures hang in order, whatever they're called, and come down one at a time" {
  var album = Album()
  for id in ["a", "b", "c"] { _ = album.hang(id, "Fizz!", approved(fizz)) }
  expect album.pages().all(page => page.picture == design_of(fizz).picture(title: "Fizz!"))
  album.take_down("a")
  album.take_down("never hung")
  expect ids(album) == ["b", "c"]
}

test "a 31st picture is refused until one is taken down" {
  var album = Album()
  passed = approved(two_cups)
  for i in 0..30 { expect album.hang("{i}", "Two", passed)?.id == "{i}" }
  full = copy album
  expect album.hang("extra", "Two", passed) is none and album == full
  album.take_down("7")
  expect album.hang("extra", "Two", passed) is not none and ids(album).last() == "extra"
}

test "a saved picture that's been tampered with is left out, and the others stay" {
  var album = Album()
  for id in ["a", "b"] { _ = album.hang(id, "Two", approved(two_cups)) }
  album.hung[0].code = album.hung[0].code.replace("8c", "8d")
  expect ids(album) == ["b"]
}

test "a picture is found by its title and its tower, in whatever order that was put together" {
  var album = Album()
  _ = album.hang("a", "Fizz!", approved(fizz))
  _ = album.hang("b", "Fizz!", approved(two_cups))
  reordered = design_of(two_cups[1..] + two_cups[..1])
  expect album.find(Titled { title: "Fizz!", design: reordered })?.id == "b"
  expect album.find(Titled { title: "fizz!", design: reordered }) is none
  design = each(
    design_of([cup(20)] + two_cups[1..]),
    design_of(two_cups + [cork(200)]),
    design_of([cup(48), cork(-44), cork(-48), cup(-24)]),
    Design { solution: two_cups, hues: [:blue_green, :pink] },
  )

  expect album.find(Titled { title: "Fizz!", design }) is none
}
