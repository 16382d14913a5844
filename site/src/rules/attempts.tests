import ./our_pictures { pictures }

// Says where the pieces were in each attempt that lost, and its pace.
fn losses(attempts: [Attempt]) -> List<(List<Int>, Int)> {
  lost = attempts.filter(attempt => not attempt.wins())
  lost.map(attempt => (attempt.stack.map(piece => piece.x), Int(attempt.pace)))
}

test "each piece but a fixture slips both ways, and a hopeless tower loses" {
  solution: List<Piece> = [Piece { kind: :jar, x: 0 }, Piece { kind: :cup, x: 100 }]
  expect losses(slipped(Picture { ..pictures[0], solution }, 7)) == [([0, 96], 7), ([0, 104], 7)]
}

test "each piece but a fixture is nudged both ways, unless that's refused" {
  (jar, cup, cork) =
    (Piece { kind: :jar, x: 0 }, Piece { kind: :cup, x: 196 }, Piece { kind: :cork, x: 240 })
  expect losses(nudged(Picture { ..pictures[0], solution: [jar, cup, cork] }, 7))
    == [([0, 240, 192], 7), ([0, 240, 200], 7), ([0, 196, 236], 7)]
}

test "the solution itself is tried at each pace that the slider has" {
  tried = exact(pictures[0])
  expect tried.size == 20 and tried.all(attempt => attempt.stack == pictures[0].solution)
  pace = each(1..=20)
  expect tried.any(attempt => attempt.pace == pace)
}

test "each solution wins at every pace" {
  set_time_limit(300s)
  expect losses(exact(pictures[each(0..pictures.size)])) == []
}

test "each solution wins at every pace with any one piece a notch off" {
  set_time_limit(900s)
  expect losses(slipped(pictures[each(0..pictures.size)], each(1..=20))) == []
}

test "each solution wins after any one press of Nudge" {
  set_time_limit(300s)
  expect losses(nudged(pictures[each(0..pictures.size)], each(1, 10, 20))) == []
}
