import ./attempts { exact, slipped }
import ./bench { Bench }
import ./design { Design }
import ./jumbles { jumbles }
import ./mix { Hue }
import ./our_pictures { blank_picture, pictures }
import ./pieces { Piece }
import ./sample_towers { approved, at, cork, cup, four_cups, lofty, three_corks, two_cups }
import ./stack { settle }

fn picture_of(solution: [Piece]) -> Picture {
  hues = List.filled(solution.count(piece => piece.kind == :cup), Hue.pink)
  Design { solution, hues }.picture()
}

test "the tables are those of picture 1, picture 3 and the blank page" {
  ours = [pictures[0], pictures[2], blank_picture]
  expect ours.map(picture => picture.ceiling) == [small, middling, great]
  expect ours.map(it => (it.ceiling, it.reach())) == [(200, 253), (290, 313), (390, 380)]
}

test "a picture gets the smallest table that will do, and its solution wins there" {
  set_time_limit(120s)
  (stack, ceiling) = each(
    (two_cups, 200),
    (four_cups, 200),
    (three_corks, 290),
    (lofty, 390),
    (two_cups + [cup(200)], 200),
    (two_cups + [cup(260)], 290),
    (two_cups + [cup(340)], 390),
    // In these the cups would fit the small table, and something else doesn't.
    (two_cups + [cork(244)], 290),
    (two_cups + [at(:ruler, -240)], 390),
    (two_cups + List.filled(5, cork(200)), 290),
  )

  picture = approved(stack).design.picture()
  expect picture.ceiling == ceiling and picture.solution == stack
  expect exact(picture).all(attempt => attempt.wins())
  expect slipped(picture, 10).all(attempt => attempt.wins())
}

test "a cup may go right up to either edge, and its outline stays where it was built" {
  (distance, ceiling) = each((200, 200), (220, 200), (224, 290), (260, 290), (280, 290), (284, 390))
  x = distance * each(-1, 1)
  picture = picture_of(two_cups + [cup(x)])
  expect picture.ceiling == ceiling
  expect picture.goals.map(goal => (goal.x, goal.base)) == [(48, 0), (-24, 96), (x, 0)]
}

test "a cup needs 20 of headroom, and any other piece only has to fit" {
  (kinds, top, ceiling): (List<Kind>, Int, Int) = each(
    ([:cup, :cup, :cup], 180, 200),
    ([:cork, :cork, :sponge, :cup], 184, 290),
    ([:cork, :cork, :cork, :teapot, :cup], 268, 290),
    ([:cork, :cork, :cork, :cup, :ruler, :cup], 272, 390),
    ([:cork, :cork, :cork, :cork, :ruler], 200, 200),
    ([:cork, :cork, :cork, :cork, :spoon], 204, 290),
  )

  column = kinds.map(kind => at(kind, 0))
  expect settle(column).last()?.top() == top and picture_of(column).ceiling == ceiling
}

// The rule in README.md's words and numbers.
fn plain_choice(stack: [Piece]) -> Int {
  for (ceiling, edge) in [(200, 253), (290, 313)] {
    fits = settle(stack).all(spot => {
      highest = if spot.piece.kind == :cup { ceiling - 20 } else { ceiling }
      -edge <= spot.piece.left() and spot.piece.right() <= edge and spot.top() <= highest
    })

    if fits { return ceiling }
  }

  390
}

test "on random towers, the choice agrees with a plain reading of the rule" {
  var seen = Set<Int>()
  for stack in jumbles(blank_picture) {
    for size in 0..=stack.size {
      picture = picture_of(stack[..size])
      expect picture.ceiling == plain_choice(stack[..size])
      expect Bench(picture, picture.solution).stack == stack[..size]
      seen.add(picture.ceiling)
    }
  }

  expect seen.size == 3
}

test "the same squeeze leaves the same in every cup, on whichever table" {
  set_time_limit(120s)
  drawer = blank_picture.under(small)
  pours_past_the_edge = [at(:teapot, 212), cork(132), cork(132), cup(152)]
  var puddles_differed = false
  for i, stack in jumbles(drawer) + [pours_past_the_edge] {
    var benches = [small, middling, great].map(ceiling => Bench(drawer.under(ceiling), stack))
    for edit bench in benches {
      while not bench.run.is_over() { bench.step(1 + i % 20) }
    }

    first = benches[0].run
    for bench in benches {
      expect bench.stack == stack and bench.run.ticks == first.ticks
      expect bench.run.liquids.held == first.liquids.held and bench.run.tower == first.tower
      if bench.run.liquids.puddles != first.liquids.puddles { puddles_differed = true }
    }
  }

  expect puddles_differed
}
