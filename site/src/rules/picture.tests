import ./run { play }

const low = Piece { kind: :cup, x: 88 }
const cork = Piece { kind: :cork, x: 0 }
const high = Piece { kind: :cup, x: 20 }

fn two_pinks() -> Picture {
  goals: List<Goal> = [Goal { x: 20, base: 96, hue: :pink }, Goal { x: 88, base: 0, hue: :pink }]
  Picture { title: "", note: "", ceiling: 200, goals, solution: [low, cork, cork, high] }
}

test "a picture is matched only once the lemon is dry" {
  var run = Run([low, cork, cork, high])
  for _ in 0..480 { run.step(10) }
  expect two_pinks().findings(run) == [:holds(:pink), :holds(:pink)]
  expect not two_pinks().is_matched_by(run)
  expect two_pinks().is_matched_by(play([low, cork, cork, high], 10))
}

test "a cup of the wrong color, or in the wrong place, doesn't match" {
  straight = play([low, cork, cork, Piece { ..high, x: 0 }], 10)
  expect two_pinks().findings(straight) == [:holds(:pink), :holds(:purple)]
  too_low = play([low, cork, high], 10)
  expect two_pinks().findings(too_low) == [:missing, :holds(:pink)]
  expect not two_pinks().is_matched_by(straight) and not two_pinks().is_matched_by(too_low)
}

test "a cup that has fallen is no color at all" {
  picture = Picture { ..two_pinks(), goals: [Goal { x: 64, base: 156, hue: :pink }] }
  expect picture.findings(play([cork, cork, Piece { ..high, x: 40 }, Piece { ..high, x: 64 }], 10))
    == [:fell]
}
