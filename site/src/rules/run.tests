import ./bumps { press_at_bumps }
import ./jumbles { jumbles }
import ./mix { Hue }
import ./our_pictures { pictures, pictures_and_blank }
import ./pieces { Kind }
import ./sample_towers { at }

fn Run.hue(self, piece: Int) -> Hue { @liquids.held[piece].hue() }
fn Run.drops(self, piece: Int) -> F64 { @liquids.held[piece].in_drops() }
fn Run.spilled(self) -> F64 { @liquids.puddles.sum(puddle => puddle.mix.in_drops()) }

test "a perfectly straight tower gets you nowhere" {
  run = play([at(:cup, -64), at(:cup, 64), at(:cup, 0), at(:cup, 0), at(:cup, 0)], each(1, 20))
  expect [run.drops(0), run.drops(1), run.drops(2), run.drops(3)] == [50.0, 50.0, 50.0, 50.0]
  expect run.hue(4) == :pink and run.spilled() > 45.0
}

test "a leaning cup dribbles into the one beside it, however slowly it's filled" {
  run = play(
    [at(:cup, -80), at(:cup, 80), at(:cork, 0), at(:cork, 0), at(:cup, 20)],
    each(1, 8, 20),
  )
  expect [run.hue(0), run.hue(1), run.hue(4)] == [:purple, :pink, :pink]
}

test "a sponge keeps the cup under it dry" {
  run = play([at(:cup, 80), at(:sponge, 80), at(:cork, 0), at(:cork, 0), at(:cup, 20)], 10)
  expect run.drops(0) == 50.0
    and (run.drops(1) + run.drops(4)).is_near(150.0, 0.0001)
    and run.drops(1) >= 50.0
    and run.spilled() == 0.0
}

test "a spoon carries a dribble to its bowl, and tips it out" {
  stack = [
    at(:cup, 204), at(:cork, 120), at(:cork, 120), at(:spoon, 120), at(:cork, 0), at(:cork, 0),
    at(:cork, 0), at(:cup, 20),
  ]
  expect play(stack, 10).hue(0) == :pink
}

test "a teapot pours across a gap, the way that it faces" {
  teapot = Piece { kind: :teapot, x: -80, is_turned: true }
  stack = [
    at(:cup, -240),
    at(:cork, -80),
    teapot,
    at(:cork, 0),
    at(:cork, 0),
    at(:cork, 0),
    at(:cup, -20),
  ]
  expect play(stack, 10).hue(0) == :pink
}

test "soda foams over into both neighbors, and then the lemon wins" {
  soda_cup = Piece { ..at(:cup, 0), has_soda: true }
  run = play([at(:cup, -68), at(:cup, 68), at(:cork, 0), at(:cork, 0), soda_cup], each(1, 8, 20))
  expect [run.hue(0), run.hue(1), run.hue(4)] == [:blue_green, :blue_green, :pink]
}

test "soda that no lemon finds stays where it is" {
  run = play([Piece { ..at(:cup, -200), has_soda: true }, at(:cork, 0), at(:cup, 0)], 20)
  expect run.liquids.held[0] == drops_of(juice: 50, soda: 5)
}

test "waiting before the squeeze changes nothing" {
  stack = [at(:cup, 80), at(:cork, 0), at(:cup, 24)]
  var run = Run(stack)
  for _ in 0..each(7, 1000) { run.step(0) }
  while not run.is_over() { run.step(10) }
  expect run.liquids == play(stack, 10).liquids
}

test "a drop that runs off a ruler doesn't climb back by way of an overhanging teapot" {
  var run = Run([at(:book, 88), at(:ruler, 8), Piece { ..at(:teapot, -96), has_soda: true }])
  for _ in 0..1200 { run.step(20) }
  expect run.is_over()
}

test "two cups that lean lip to lip don't pour into each other for ever" {
  var run =
    Run([at(:cup, 64), Piece { ..at(:cup, 8), has_soda: true }, at(:cup, -140), at(:cup, -88)])
  for _ in 0..1800 { run.step(20) }
  expect run.is_over()
}

test "lemon that only runs over a ruler weighs its end down" {
  stack = [at(:cork, -100), at(:ruler, -100)]
  var run = Run(stack)
  for _ in 0..240 { run.step(20) }
  expect run.liquids.held.all(mix => mix.volume() == 0)
  expect run.tower.bodies[1].pose.angle < -0.01
  expect play(stack, 20).tower.bodies[1].pose.angle.abs() < 0.002
}

fn Run.carries(self, joint: Int, piece: Int) -> Bool {
  body = @tower.bodies[piece]
  piece == joint
    or (body.is_standing() and body.joint.support is some(under) and @carries(joint, under))
}

// A plain model of what turns a joint: each weight that's over it, times how far out that is.
fn Run.torque_on(self, joint: Int) -> F64 {
  pivot = @tower.bodies[joint].pivot().x
  var torque = 0.0
  for piece, body in @tower.bodies {
    if not @carries(joint, piece) { continue }
    inside = body.pose.to_scene(vessels.liquid_center(body, @drops(piece)))
    torque += body.kind().weight * (pivot - body.center().x) + @drops(piece) * (pivot - inside.x)
    for drip in @liquids.drips {
      if drip.course is :trickling(under, point) and under == piece {
        torque += drip.mix.in_drops() * (pivot - body.pose.to_scene(point).x)
      }
    }
  }

  torque
}

test "on every tick of each solution, each joint feels every weight where it is" {
  var run = Run(each(pictures).solution)
  run.step(20)
  while not run.is_over() {
    var expected = copy run.tower.bodies
    for joint, edit body in expected {
      if not body.joint.is_rigid { body.twist(run.torque_on(joint)) }
    }

    press_at_bumps(edit expected)
    run.step(20)
    for joint, body in run.tower.bodies { expect body.spin.is_near(expected[joint].spin, 1e-9) }
  }
}

// Whether nothing would fall or drip if a try that's over went on for half a minute more.
fn Run.would_stay_put(self) -> Bool {
  var later = copy self
  for _ in 0..1800 { later.advance(0) }
  later.liquids == @liquids
    and later.tower.bodies.map(body => body.footing) == @tower.bodies.map(body => body.footing)
}

test "a cup that falls after the last drop has landed is emptied before the try ends" {
  run = play([at(:jar, -116), at(:jar, -112), at(:cup, -144), at(:cup, -124), at(:cup, -12)], 20)
  expect run.tower.bodies[3].footing == :fallen and run.drops(3) == 0.0
  expect run.would_stay_put()
}

test "a try doesn't end at the top of a nod, with another gulp to come" {
  expect play([at(:cup, 44), at(:cork, -56), at(:cup, -16)], 20).would_stay_put()
  expect play([at(:cup, 52), at(:cork, -44), at(:cork, -32), at(:cup, -40)], 20).would_stay_put()
}

test "a cup that's leaning on another doesn't creep on and pour after the verdict" {
  soda_cup = Piece { ..at(:cup, 16), has_soda: true }
  expect play([at(:cup, -68), at(:cup, 80), at(:cup, -8), soda_cup], 5).would_stay_put()
}

test "on any page, a try that's over has nothing more to come" {
  set_time_limit(300s)
  towers = jumbles(pictures_and_blank[each(0..pictures_and_blank.size)])
  expect towers.filter(stack => not play(stack, 10).would_stay_put()) == []
}

type Notch = Int where -25 <= it <= 25
data Toss { kind: Kind, notch: Notch, is_turned: Bool, has_soda: Bool }
type Jumble = List<Toss> where it.size <= 14

test "on any heap of things, every drop comes to rest where liquid can stay" (heap: Jumble) {
  stack = heap.filter(toss => not toss.kind.hangs()).map(toss => Piece {
    kind: toss.kind,
    x: 4 * toss.notch,
    is_turned: toss.is_turned,
    has_soda: toss.has_soda and toss.kind.is_vessel(),
  })

  var run = Run(stack)
  for _ in 0..3600 { run.step(20) }
  expect run.is_over()
  poured_in = 100 + stack.sum(piece => vessels.first_contents(piece).volume()) / 1000
  expect (run.liquids.held.sum(mix => mix.in_drops()) + run.spilled()).is_near(
    F64(poured_in),
    0.0001,
  )
  for i, piece in stack {
    expect run.drops(i) <= vessels.capacity(piece.kind) + gulp
    expect run.drops(i) == 0.0 or piece.kind.is_vessel() or piece.kind == :sponge
    expect run.drops(i) == 0.0 or run.tower.bodies[i].is_standing() or piece.kind == :sponge
    expect run.drops(i) <= vessels.room(run.tower.bodies[i]) + gulp
  }
}
