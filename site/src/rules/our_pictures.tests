import random
import ./picture { leeway }
import ./pieces { notch }
import ./run { Run }

// Squeezes in fits and starts, changing pace or pausing twice a second.
fn squeezed_unevenly(stack: [Piece], edit rng: random.Rng) -> Run {
  var run = Run(stack)
  while not run.is_over() {
    pace = max(rng.below(30) - 9, 0)
    for _ in 0..30 { run.step(pace) }
  }

  run
}

test "each solution works when it's squeezed in fits and starts" {
  set_time_limit(120s)
  picture = each(pictures)
  var rng = random.new(1)
  for _ in 0..5 {
    expect picture.is_matched_by(squeezed_unevenly(picture.solution, edit rng))
  }
}

test "each solution works with a long rest after every few drops" {
  set_time_limit(120s)
  picture = each(pictures)
  var run = Run(picture.solution)
  squeezed_ticks = each(3, 30)
  while not run.is_over() {
    for _ in 0..squeezed_ticks { run.step(20) }
    for _ in 0..600 { run.step(0) }
  }

  expect picture.is_matched_by(run)
}

test "each solution works nine times in ten when every piece slips at once" {
  set_time_limit(120s)
  picture = each(pictures)
  var rng = random.new(2), wins = 0
  for _ in 0..20 {
    var stack = copy picture.solution
    for edit piece in stack {
      if not piece.kind.is_fixture() { piece.x += notch * (rng.below(3) - 1) }
    }

    if picture.is_matched_by(squeezed_unevenly(stack, edit rng)) { wins += 1 }
  }

  expect wins >= 18
}

test "no cup can stand in for two of a picture's cups" {
  goals = each(pictures).goals
  for i, a in goals {
    expect goals[..i].all(b => max((a.x - b.x).abs(), (a.base - b.base).abs()) > 2 * leeway)
  }
}
