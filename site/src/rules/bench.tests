import ./our_pictures { pictures, pictures_and_blank }
import ./sample_towers { cork, cup, design_of, two_cups }
import ./tables

test "each change can be undone, and a refused one isn't a step" {
  var bench = Bench(pictures[0], [])
  expect bench.add(:piece(:cup)) and bench.adjust(:right)
  expect not bench.add(:soda) and not bench.add(:piece(:ruler))
  expect bench.stack == [Piece { kind: :cup, x: 4 }]
  bench.undo()
  expect bench.stack == [Piece { kind: :cup, x: 0 }]
  bench.undo()
  expect bench.is_clear() and not bench.can_undo()
}

test "changing the tower in the middle of a squeeze starts the try again" {
  var bench = Bench(pictures[0], pictures[0].solution)
  for _ in 0..300 { bench.step(10) }
  bench.select_next()
  expect bench.run.has_begun
  expect bench.adjust(:left)
  expect bench.run == Run(bench.stack, reach: bench.picture.reach())
}

test "a saved tower that isn't allowed is left out" {
  expect Bench(pictures[3], pictures[2].solution).stack == pictures[3].fixtures()
}

fn homemade_bench(saved: [Piece]) -> Bench {
  picture = design_of(two_cups).picture()
  Bench(picture, saved, spare_ceilings: tables.larger_than(picture.ceiling))
}

test "a saved tower that's too wide or too tall borrows the smallest table that holds it" {
  (saved, ceiling): (List<Piece>, Int) = each(
    ([cup(220)], 200),
    ([cup(224)], 290),
    ([cork(0), cork(0), cup(0), cup(0)], 290),
    (two_cups[1..] + [cup(-348)], 390),
  )

  bench = homemade_bench(saved)
  expect bench.stack == saved and bench.picture == design_of(two_cups).picture().under(ceiling)
}

test "a saved tower that no table would allow borrows none" {
  saved: List<Piece> = each([cup(352)], [cup(0), cup(100), cup(300)])
  bench = homemade_bench(saved)
  expect bench.is_clear() and bench.picture.ceiling == 200
}

test "a borrowed table is given back as soon as the tower fits, and only Undo borrows it again" {
  var bench = homemade_bench([cup(224)])
  bench.select_next()
  expect bench.adjust(:left) and bench.picture.ceiling == 200
  expect not bench.adjust(:right) and bench.stack == [cup(220)]
  bench.undo()
  expect bench.stack == [cup(224)] and bench.picture.ceiling == 290
  bench.build_solution()
  expect bench.stack == two_cups and bench.picture.ceiling == 200
}

test "every page opens on a clear table, where only a mobile's parts hang in the air" {
  bench = Bench(each(pictures_and_blank), [])
  expect bench.is_clear() and is_allowed(bench.stack, bench.picture)
  expect bench.stack.all(piece => (piece.hung_at != 0) == piece.kind.hangs())
}

test "a retry is exactly the first try again" {
  var bench = Bench(pictures[7], pictures[7].solution)
  first = copy bench.run
  for _ in 0..each(1, 200, 2000) { bench.step(20) }
  bench.retry()
  expect bench.run == first
}

type Move = add(Supply) | adjust(Adjustment) | next | put_back | undo | clear | solve | squeeze

test "whatever a player does, the tower is allowed, is the one being tried, and comes to rest" (
  number: u8,
  moves: List<Move>,
) {
  var bench = Bench(pictures_and_blank[Int(number) % pictures_and_blank.size], [])
  for move in moves {
    match move {
      :add(supply) => _ = bench.add(supply)
      :adjust(adjustment) => _ = bench.adjust(adjustment)
      :next => bench.select_next()
      :put_back => if bench.selected is some(at) { bench.put_back(at) }
      :undo => bench.undo()
      :clear => bench.clear()
      :solve => bench.build_solution()
      :squeeze => bench.step(20)
    }

    expect is_allowed(bench.stack, bench.picture)
    expect bench.run.tower.bodies.map(body => body.piece) == bench.stack
    expect bench.selected_piece()?.kind.is_fixture() != true
  }

  for _ in 0..2400 { bench.step(20) }
  expect bench.run.is_over()
}
