import ./build { left_over, supplies }
import ./jumbles { jumbles }
import ./picture { Goal }
import ./report
import ./run { play }
import ./sample_towers { at, cork, cup, design_of, fizz, one_change, soda_cup, toppling, two_cups }

fn tray(picture: Picture) -> List<Text> {
  supplies(picture).map(supply => "{left_over(supply, picture, [])} {supply.label()}")
}

test "a picture has each cup where it was built, and any tower that matches it wins" {
  picture = design_of(two_cups).picture()
  expect picture.goals
    == [Goal { x: 48, base: 0, hue: :pink }, Goal { x: -24, base: 96, hue: :pink }]
  expect tray(picture) == ["2 cup", "2 cork"] and picture.solution == two_cups
  expect picture.ceiling == 200 and picture.fixtures() == []
  expect picture.is_matched_by(play([cup(20)] + two_cups[1..], 10))
  expect report.status(picture, play(two_cups[..3] + [cup(-44)], 10)).contains("1 of 2 right")
}

test "a picture has the colors that its cups ended, and its tray has the soda" {
  design = design_of(fizz)
  expect design.hues == [:blue_green, :blue_green, :pink, :pink]
  expect tray(design.picture()) == ["4 cup", "1 cork", "1 baking soda"]
}

test "whatever the tower, no cup can stand in for two of its picture's cups" {
  for solution in jumbles(blank_picture) {
    hues = List.filled(solution.count(piece => piece.kind == :cup), Hue.pink)
    goals = Design { solution, hues }.picture().goals
    for i, goal in goals { expect goals[..i].all(other => goal.is_clear_of(other)) }
  }
}

test "a fallen cup leaves no design, but a fallen cork does" {
  expect Design.left_by(play(toppling, 10)) is none
  run = play([cork(0), cork(0), cup(40), cork(64)], 10)
  expect not run.tower.bodies[3].is_standing() and Design.left_by(run) is not none
}

test "a cup with soda has changed color only if it's no longer blue-green" {
  expect design_of(one_change).changed_count() == 1 and design_of(fizz).changed_count() == 4
  expect design_of(one_change + [soda_cup(200)]).changed_count() == 1
}

test "only what a hand could build on the blank page is buildable" {
  expect design_of(fizz).is_buildable()
  expect not Design { solution: two_cups, hues: [:pink] }.is_buildable()
  solution: List<Piece> = each(
    List.filled_by(10, i => cup(64 * i - 288)),
    List.filled_by(4, i => soda_cup(64 * i)),
    List.filled(7, cup(0)),
    [cup(352)],
    [cup(2)],
    [cup(Int.min_value())],
    [at(:jar, 0)],
    [Piece { ..cork(0), has_soda: true }],
  )

  hues = List.filled(solution.count(piece => piece.kind == :cup), Hue.pink)
  expect not Design { solution, hues }.is_buildable()
}
