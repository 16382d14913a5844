import math { pi }
import random
import ./attempts { Attempt, exact, nudged, slipped }
import ./bench { Bench }
import ./build { is_allowed, left_over, supplies }
import ./jumbles { jumbles }
import ./mix { Hue }
import ./our_pictures { blank_picture }
import ./picture { Picture }
import ./report
import ./run { play }
import ./sample_towers {
  approved, at, climbing, cork, cup, design_of, fizz, flat, hasty, nearly_straight, one_change,
  outcome_of, slight, soda_cup, touchy, two_cups, whole_drawer,
}
import ./stack { settle }

fn flaw_of(stack: [Piece]) -> Flaw? {
  if outcome_of(design_of(stack)) is :refused(flaw) { flaw } else { none }
}

test "a tower that leans and forgives is passed as it is" {
  design = design_of(each(two_cups, fizz, slight))
  expect outcome_of(design) == :passed(Approved { design })
}

test "a tower of the whole drawer can pass" {
  set_time_limit(120s)
  expect supplies(blank_picture).all(supply => left_over(supply, blank_picture, whole_drawer) == 0)
  expect flaw_of(whole_drawer) is none
}

test "a tower is refused for the first thing that's wrong with it" {
  expect flaw_of([]) == :too_few_changed(0) and flaw_of(one_change) == :too_few_changed(1)
  expect flaw_of(nearly_straight) == :needs_no_lean
  expect flaw_of(nearly_straight[..3] + [Piece { ..nearly_straight[3], x: 0 }]) == :needs_no_lean
  expect flaw_of(hasty) == :loses_at(1)
  expect flaw_of(touchy) is some(:too_touchy(0, 4, _) | :too_touchy(1, -4, _))
}

test "a tower that never tilts three degrees needs no lean" {
  // These tilt not at all, less than one degree, and two and a half.
  stack: List<Piece> = each(
    flat,
    [cup(48), soda_cup(-48), soda_cup(-8)],
    [cup(-32), cup(80), soda_cup(76), soda_cup(52)],
  )

  expect flaw_of(stack) is some(flaw)
    and report.refusal(flaw, stack).starts_with("It needs no lean, ")
}

test "on random towers, a tilt is found just where a player would see three degrees" {
  set_time_limit(120s)
  var close = Set<Bool>()
  for stack in jumbles(blank_picture) {
    for size in 1..=min(stack.size, 8) {
      degrees = greatest_tilt(stack[..size])
      expect tilts(stack[..size]) == (degrees >= 3.0)
      if (degrees - 3.0).abs() < 0.3 { close.add(degrees >= 3.0) }
    }
  }

  expect close.size == 2
}

test "a tower that loses after one nudge is refused, whichever piece was put down first" {
  expect flaw_of(climbing) is some(:too_touchy(1, 4, _))
  expect flaw_of([cup(4), cork(-48), cup(-92), cup(-4), cup(-44)]) is some(:too_touchy(1, -4, _))
  roomy = approved([cup(4), cup(-96), cork(-48), cup(-4), cup(-44)]).design.picture()
  expect roomy.goals.map(goal => (goal.x, goal.hue))
    == [(4, :purple), (-96, :pink), (-4, :purple), (-44, :pink)]
}

test "every slip is tried before any nudge, and a piece goes left before it goes right" {
  listed = tries(design_of(two_cups))
  expect listed[..6] == [:straight(1), :straight(10), :straight(20), :tilt, :steady(1), :steady(2)]
  slips = listed.filter_map(it => if it is :slip(shake) { shake } else { none })
  expect slips[..7].map(shake => (shake.at, shake.distance, Int(shake.pace)))
    == [(0, -4, 1), (0, -4, 10), (0, -4, 20), (0, 4, 1), (0, 4, 10), (0, 4, 20), (1, -4, 1)]
  expect listed[24..] == slips.map(it => Try.slip(it)) + slips.map(it => Try.nudge(it))
  expect listed.size == 72
}

test "the hasty tower loses at paces 1 to 8" {
  pace = each(1..=20)
  expect flaw_in_try(design_of(hasty), :steady(pace))
    == (if pace <= 8 { :loses_at(pace) } else { none })
}

test "a design whose colors aren't the ones that its tower makes is refused" {
  expect outcome_of(Design { solution: two_cups, hues: [:blue_green, :pink] })
    == :refused(:loses_at(1))
}

test "a piece is straightened onto where its support has been moved to" {
  expect straightened(two_cups) == [cup(48), cork(-48), cork(-48), cup(-48)]
  expect straightened([cork(0), cork(100), at(:ruler, 60), cup(0)])
    == [cork(0), cork(100), at(:ruler, 100), cup(100)]
}

test "a slip past the table's edge, or up through the ceiling, is skipped" {
  // Moved left, the last cork would land on the column beside it, which can't take another.
  extra: List<Piece> = each([cup(348)], List.filled(8, cork(-300)) + [cork(-276)])
  design = design_of(two_cups + extra)
  expect slipped(design.picture(), 10).any(it => not is_allowed(it.stack, blank_picture))
  expect outcome_of(design) is :passed(_)
}

test "a straightened tower that's past the table's edge is skipped" {
  stack = nearly_straight + [cork(320), at(:ruler, 240)]
  expect not is_allowed(straightened(stack), blank_picture)
  expect flaw_of(stack) != :needs_no_lean
}

test "a tower that only its picture's small table would skip still counts against it" {
  (spooned, at_the_edge) =
    (nearly_straight + [cork(188), at(:spoon, 184)], [cup(220), cork(132), cup(140)])
  expect not is_allowed(straightened(spooned), design_of(spooned).picture())
  expect flaw_of(spooned) == :needs_no_lean
  expect not is_allowed(after_slip(at_the_edge, 0, 4), design_of(at_the_edge).picture())
  expect flaw_of(at_the_edge) == :too_touchy(0, 4, 1)
}

// The most that a player sees any piece tilt, in degrees, from the first drop at pace 10.
fn greatest_tilt(stack: [Piece]) -> F64 {
  var bench = Bench(blank_picture, stack), greatest = 0.0
  while not bench.run.is_over() {
    bench.step(10)
    for body in bench.run.tower.bodies { greatest = max(greatest, body.pose.angle.abs()) }
  }

  greatest * 180.0 / pi
}

// README.md's reasons 2 to 5 for refusing a picture, by way of the attempts that prove our own.
fn first_broken_rule(design: Design) -> Int? {
  picture = Picture { ..design.picture(), ceiling: blank_picture.ceiling }
  cups = design.solution.filter(piece => piece.kind == :cup)
  began = cups.map(piece => if piece.has_soda { Hue.blue_green } else { Hue.purple })
  if List.filled_by(cups.size, i => i).count(i => design.hues[i] != began[i]) < 2 { return 2 }
  spots = settle(design.solution)
  straight = spots.map(spot => {
    var foot = copy spot
    while foot.support is some(under) { foot = spots[under] }
    Piece { ..spot.piece, x: foot.piece.x }
  })

  if [1, 10, 20].any(pace => Attempt { picture, stack: straight, pace }.wins()) { return 3 }
  if greatest_tilt(design.solution) < 3.0 { return 3 }
  if exact(picture).any(attempt => not attempt.wins()) { return 4 }
  slips = [1, 10, 20].flat_map(pace => slipped(picture, pace) + nudged(picture, pace))
  if slips.any(slip => is_allowed(slip.stack, blank_picture) and not slip.wins()) {
    5
  } else {
    none
  }
}

test "on towers near the samples, the check agrees with a plain reading of README.md" {
  set_time_limit(480s)
  var rng = random.new(1), seen = Set<Int?>()
  for round in 0..160 {
    var stack =
      copy [two_cups, fizz, nearly_straight, hasty, touchy, climbing, flat, slight][round % 8]
    for edit piece in stack { piece.x += notch * (rng.below(5) - 2) }
    design = Design.left_by(play(stack, 10)) else continue
    rule: Int? = match outcome_of(design) {
      :refused(:too_few_changed(_)) => 2
      :refused(:needs_no_lean | :barely_tilts) => 3
      :refused(:loses_at(_)) => 4
      :refused(:too_touchy(_, _, _)) => 5
      :passed(_) => none
      else => panic("it's buildable, no cup fell, and the check has ended")
    }

    expect rule == first_broken_rule(design)
    seen.add(rule)
  }

  expect seen.size == 5
}
