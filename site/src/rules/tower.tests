import ./pieces { Kind }
import ./sample_towers { at }

fn inside(piece: Int, drops: Int) -> Load { Load { piece, parts: drops * parts_per_drop } }

fn rested(stack: [Piece], loads: [Load]) -> Tower {
  var tower = Tower(stack, loads)
  tower.rest(loads)
  tower
}

fn Tower.rest(edit self, loads: [Load]) {
  for _ in 0..600 { @sway(loads) }
}

test "a straight tower stays straight" {
  tower = rested([at(:cork, 0), at(:cup, 0), at(:cup, 0)], [inside(1, 50), inside(2, 100)])
  expect tower.bodies.all(body => body.pose.angle == 0.0)
}

test "a cup that's off its cork's middle nods as it fills, and recovers as it empties" {
  var tower = rested([at(:cork, 0), at(:cup, 20)], [inside(1, 50)])
  at_first = tower.bodies[1].pose.angle
  expect -0.3 < at_first < 0.0
  tower.rest([inside(1, 70)])
  expect tower.bodies[1].pose.angle < at_first - 0.2
  tower.rest([inside(1, 50)])
  expect tower.bodies[1].pose.angle.is_near(at_first, 0.01)
}

test "a ruler tips toward whichever cup is heavier" {
  var tower = rested(
    [at(:cork, 0), at(:ruler, 0), at(:cup, -80), at(:cup, 80)],
    [inside(2, 60), inside(3, 50)],
  )
  expect tower.bodies[1].pose.angle > 0.01
  tower.rest([inside(2, 60), inside(3, 90)])
  expect tower.bodies[1].pose.angle < -0.1
}

test "liquid that's only running over a ruler tips it too" {
  tower = rested([at(:cork, 0), at(:ruler, 0)], [Load { piece: 1, parts: 5000, at: xy(100, 8) }])
  expect tower.bodies[1].pose.angle < -0.01
}

test "a mobile's heavier pan sinks as far as the other rises, and both stay level" {
  mobile = Piece { kind: :mobile, x: 0, hung_at: 300 }
  pan = Piece { kind: :pan, x: -104, hung_at: 100 }
  tower = rested([mobile, pan, Piece { ..pan, x: 104 }, at(:cup, 104)], [inside(3, 50)])
  (left, right) = (tower.bodies[1].pose, tower.bodies[2].pose)
  expect right.origin.y < 80.0 and (left.origin.y + right.origin.y).is_near(200.0, 0.1)
  expect left.angle.abs() < 0.01 and right.angle.abs() < 0.01
}

test "a second cork props a ruler up" {
  loads = [inside(3, 100)]
  propped = rested([at(:cork, 0), at(:cork, 100), at(:ruler, 0), at(:cup, 60)], loads)
  free = rested([at(:cork, 0), at(:cork, 200), at(:ruler, 0), at(:cup, 60)], loads)
  expect propped.bodies[2].pose.angle > -0.02 and free.bodies[2].pose.angle < -0.2
}

test "a full cup that's laid across two see-saws weighs them both down" {
  stack = [at(:cork, -116), at(:cork, 116), at(:ruler, -116), at(:ruler, 116), at(:cup, 0)]
  tower = rested(stack, [inside(4, 100)])
  expect tower.bodies[2].pose.angle < -0.1 and tower.bodies[3].pose.angle > 0.1
}

type Perch = Int where 8 <= it <= 10
type Inset = Int where 0 <= it <= 3

test "whatever a cup comes to lean on gives way, and further when the cup is fuller" (
  perch: Perch,
  inset: Inset,
) {
  // The cup stands on a cork, and tips toward the near end of something just below its foot.
  (kind, side) = (each(Kind.ruler, Kind.spoon, Kind.pan), each(-1, 1))
  x = side * (16 + 4 * inset + kind.width / 2)
  prop: List<Piece> = if kind == :pan {
    pan = Piece { kind, x, hung_at: 120 }
    mobile = Piece { kind: :mobile, x: x + side * 104, hung_at: 300 }
    [mobile, Piece { ..pan, x: x + side * 208 }, pan]
  } else {
    [at(:jar, x), at(:cork, x), at(kind, x)]
  }

  stack = prop + List.filled(3, at(:cork, 0)) + [at(:cup, side * 4 * perch)]
  (cup, end) = (stack.size - 1, xy(F64(-side * kind.width / 2), 0))
  towers = [50, 90].map(drops => rested(stack, [inside(cup, drops)]))

  // An empty pan can swing right out of the way, and let the cup fall.
  if kind == :pan and towers[1].bodies[cup].footing is :fallen { return }
  before = Tower(stack, []).bodies[prop.size - 1].pose.to_scene(end)
  moves = towers.map(tower => tower.bodies[prop.size - 1].pose.to_scene(end) - before)
  expect moves.all(move => move.y < 0.0)
  expect 1.0 < moves[0].length() < moves[1].length() - 1.0
}

test "the table stops a ruler's low end" {
  tower = rested([at(:cork, 0), at(:ruler, 60), at(:cup, 140)], [inside(2, 100)])
  expect tower.bodies[1].pose.to_scene(xy(112, 0)).y.abs() < 3.0
}

test "a cup slides off one that leans too far, unless a hand steadies them" {
  stack = [at(:cork, 0), at(:cork, 0), at(:cup, 40), at(:cup, 64)]
  loads = [inside(2, 50), inside(3, 50)]
  expect rested(stack, loads).bodies.map(body => body.footing)
    == [:standing, :standing, :standing, :fallen]
  var steadied = Tower(stack, loads)
  for _ in 0..600 { steadied.sway(loads, is_steadied: true) }
  expect steadied.bodies.all(body => body.is_standing())
}
