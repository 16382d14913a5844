import ./our_pictures { blank_picture, pictures }

const tower = [Piece { kind: :cork, x: 0 }, Piece { kind: :cup, x: 20 }]

fn blank_bench() -> Bench { Bench(blank_picture, tower) }

test "a piece that's picked up by its corner doesn't jump" {
  var carried = from_tower(tower, 1, xy(48, 100))
  expect carried.landing(blank_bench())?.stack == tower
  carried.pointer.x += 9.0
  expect carried.landing(blank_bench())?.stack[1].x == 28
}

test "a press finds the nearest piece, but never a fixture" {
  run = Run(tower + [Piece { kind: :jar, x: 200 }])
  expect piece_at(run, xy(0, 45)) == 0 and piece_at(run, xy(0, 51)) == 1
  expect piece_at(run, xy(200, 30)) is none and piece_at(run, xy(80, 80)) is none
}

test "a press on the end of a teapot's spout finds it, whichever way it faces" {
  teapot = Piece { kind: :teapot, x: 0, is_turned: each(false, true) }
  expect piece_at(Run([teapot]), xy(64.0 * teapot.facing(), 42)) == 0
  expect piece_at(Run([teapot]), xy(-64.0 * teapot.facing(), 42)) is none
}

test "soda goes only into a vessel that's near" {
  expect from_tray(:soda, xy(20, 120)).landing(blank_bench())?.stack[1].has_soda == true
  expect from_tray(:soda, xy(-60, 10)).landing(blank_bench()) is none
}

test "every solution can be built by dragging its pieces in, from the bottom up" {
  picture = each(pictures)
  var bench = Bench(picture, [])
  wanted = settle(picture.solution).sorted_by(spot => (spot.base, spot.piece.x))
  for spot in wanted.filter(spot => not spot.piece.kind.is_fixture()) {
    expect bench.place(from_tray(:piece(spot.piece.kind), middle_of(spot)).landing(bench))
    if spot.piece.is_turned { expect bench.adjust(:turn) }
    if spot.piece.has_soda {
      expect bench.place(from_tray(:soda, middle_of(spot)).landing(bench))
    }
  }

  built = settle(bench.stack).sorted_by(spot => (spot.base, spot.piece.x))
  expect built.map(spot => (spot.piece, spot.base)) == wanted.map(spot => (spot.piece, spot.base))
  while not bench.run.is_over() { bench.step(10) }
  expect picture.is_matched_by(bench.run)
}
