test "juice turns pink at six parts of lemon in a hundred" {
  expect drops_of(juice: 95, lemon: 5).hue() == :purple
  expect drops_of(juice: 94, lemon: 6).hue() == :pink
  expect drops_of(juice: 94, lemon: 6).blush() == 1.0
}

test "lemon takes soda from blue-green through purple to pink" {
  expect drops_of(juice: 50, soda: 5).hue() == :blue_green
  expect drops_of(juice: 50, lemon: 50, soda: 5).hue() == :purple
  expect drops_of(juice: 50, lemon: 60, soda: 5).hue() == :pink
}

test "soda fizzes only until it's used up" {
  lemon = drops_of(lemon: 3)
  expect fizz(drops_of(juice: 9, soda: 1), lemon) == 3000
  expect fizz(drops_of(juice: 9, lemon: 9, soda: 1), lemon) == 1000
  expect fizz(drops_of(juice: 9, lemon: 10, soda: 1), lemon) == 0
}

test "a drop is a sample of its cup" {
  var cup = drops_of(juice: 30, lemon: 10)
  drop = cup.take_drop()
  expect drop == Mix { juice: 750, lemon: 250 }
  expect cup.in_drops() == 39.0
}
