import ./our_pictures { pictures }

fn titled(title: Str) -> Picture {
  pictures.first_where(picture => picture.title == title) else panic("there's no such picture")
}

const cork = Piece { kind: :cork, x: 0 }
const cup = Piece { kind: :cup, x: 0 }

test "only what's in the kit can be used" {
  first = titled("First Blush")
  expect supplies(first) == [:piece(:cup), :piece(:cork)]
  expect is_allowed([cork, cork], first) and left_over(:piece(:cup), first, [cup]) == 1
  expect not is_allowed([cork, cork, cork], first)
  expect not is_allowed([Piece { ..cup, has_soda: true }], first)
}

test "a tower has to stay under the ceiling and over the table" {
  first = titled("First Blush")
  expect is_allowed([cork, cup, cup], first) and not is_allowed([cork, cork, cup, cup], first)
  expect snapped(9.0, :cup, first) == 8 and snapped(9000.0, :cup, first) == 220
  expect not is_allowed([Piece { ..cup, x: each(224, Int.min_value()) }], first)
  expect not is_allowed([Piece { ..cup, hung_at: 50 }], first)
}

test "fixtures can't be taken away or pushed up" {
  mobile = titled("Up in the Air")
  one = put(mobile.fixtures(), Piece { ..cup, x: 104 }, 0).stack
  two = put(one, Piece { ..cup, x: 104 }, 0).stack
  expect is_allowed(one, mobile) and not is_allowed(two, mobile) and not is_allowed([], mobile)
}

test "a new piece goes on clear table" {
  expect added([cup], :cork, titled("First Blush"))?.stack == [cup, Piece { ..cork, x: -44 }]
}

test "a piece that slides into its neighbor climbs onto it" {
  expect settle(slid([Piece { ..cup, x: 44 }, cork], 0, -4).stack).map(spot => spot.base) == [0, 48]
}

test "a piece can change places with the one above or below" {
  expect restacked([cup, cork], 0, true) == Placed { stack: [cork, cup], at: 1 }
  expect restacked([cup, cork], 1, false) == Placed { stack: [cork, cup], at: 0 }
  expect restacked([cup, cork], 1, true) is none
}
