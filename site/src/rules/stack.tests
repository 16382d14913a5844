const cork = Piece { kind: :cork, x: 0 }
const cup = Piece { kind: :cup, x: 20 }

fn bases(stack: [Piece]) -> List<Int> { settle(stack).map(spot => spot.base) }

test "a piece lands on what's under it, and not on what it only touches" {
  expect bases([cork, cup, Piece { ..cup, x: 84 }, Piece { ..cup, x: -40 }]) == [0, 48, 0, 108]
}

test "a ruler across two corks balances on the nearer one" {
  spots = settle([cork, Piece { ..cork, x: 100 }, Piece { kind: :ruler, x: 60 }])
  expect spots[2].support == 1
}

test "a cork that's slipped under a cup lifts it, and one that's held higher lands on it" {
  expect put([cup], cork, 20) == Placed { stack: [cork, cup], at: 0 }
  expect put([cup], cork, 70) == Placed { stack: [cup, cork], at: 1 }
}

test "a cup stays up while its cork slides a little, and drops when the cork is pulled out" {
  expect bases(put([cork, cup], Piece { ..cork, x: 8 }, 24, replacing: 0).stack) == [0, 48]
  expect bases(put([cork, cup], Piece { ..cork, x: 200 }, 24, replacing: 0).stack) == [0, 0]
}

test "a cup can go under a pan or on it, but not under a book" {
  pan = Piece { kind: :pan, x: 0, hung_at: 100 }
  expect bases(put([pan], cup, 30).stack) == [0, 100]
  expect bases(put([pan], cup, 130).stack) == [100, 108]
  expect bases(put([Piece { kind: :book, x: 0 }], cup, 0).stack) == [0, 32]
}
