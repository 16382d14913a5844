// The lemon, and the hand that reaches down with it.
import ../rules/picture { Picture }
import ../rules/pieces { Kind }
import ../rules/run { Run, lemon_clearance, lemon_drops }
import ../rules/vector { Pose, Vector, xy }
import ./colors
import ./crayon { Pen }
import ./faces
import ./scene
import ./shapes

// Until the squeeze begins, the lemon waits above the picture's cups, out of the builder's way.
fn tip(run: Run, picture: Picture) -> Vector {
  if run.has_begun { return run.lemon_at }
  highest = picture.goals.map(goal => goal.base).max() else picture.ceiling / 2
  xy(run.lemon_at.x, max(run.lemon_at.y, F64(highest + Kind.cup.height + lemon_clearance)))
}

// Whether a point of the scene is on the lemon, or near enough for a finger.
pub fn is_at(run: Run, picture: Picture, point: Vector) -> Bool {
  (point - tip(run, picture) - xy(0, 32)).length() < 48.0
}

pub fn draw(pen: Pen, run: Run, picture: Picture, is_squeezed: Bool) {
  left = run.liquids.lemon.in_drops() / lemon_drops
  is_straining = is_squeezed and left > 0.0
  half_width =
    21.0 + 10.0 * left - (if is_straining { 2.5 + crayon.wobble(run.ticks / 5) } else { 0.0 })
  at = tip(run, picture)
  crayon.posed(pen, Pose(at), () => {
    arm(pen, scene.frame(picture).top - at.y + 10.0)
    peel = shapes.arc(xy(0, 32), xy(half_width, 28), -0.2, 0.7) + [xy(0, -1)]
    crayon.solid(
      pen,
      peel,
      colors.yellow.paler(0.35 * (1.0 - left)),
      edge: colors.orange.darker(0.15),
    )
    faces.draw(
      pen,
      xy(0, 31),
      if is_straining { :straining } else if left == 0.0 { :dizzy } else { :calm },
    )
    fingers(pen, half_width)
  })
}

fn arm(pen: Pen, top: F64) {
  crayon.solid(pen, shapes.oval(xy(0, 60), xy(31, 22)), colors.skin, edge: colors.brown)
  if top <= 78.0 { return }
  crayon.solid(
    pen,
    [xy(-21, 78), xy(21, 78), xy(25, top), xy(-25, top)],
    colors.sky,
    edge: colors.blue,
  )
  for y in 88..top.to_int_clamped(0, 1000) by 18 {
    crayon.line(pen, [xy(-20, F64(y)), xy(20, F64(y))], colors.blue, width: 5.0, seed: y)
  }
}

fn fingers(pen: Pen, half_width: F64) {
  crayon.solid(
    pen,
    shapes.oval(xy(-half_width - 3.0, 43), xy(7, 15)),
    colors.skin,
    edge: colors.brown,
  )
  for y in [28.0, 39.0, 50.0] {
    crayon.solid(
      pen,
      shapes.oval(xy(half_width + 6.0, y), xy(10, 6)),
      colors.skin,
      edge: colors.brown,
    )
  }
}
