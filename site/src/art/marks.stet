// The guides that are drawn around a tower.
import ../rules/body { Body }
import ../rules/carry { Carry }
import ../rules/picture { Picture }
import ../rules/pieces { Piece }
import ../rules/run { Run }
import ../rules/stack { settle }
import ../rules/vector { Pose, Vector, xy }
import ./colors
import ./crayon { Pen }
import ./shapes
import ./things { cup_shape }

// A dashed cup stands wherever the picture has one and the tower doesn't yet.
pub fn empty_places(pen: Pen, picture: Picture, run: Run) {
  for i, finding in picture.findings(run) {
    if finding != :missing { continue }
    goal = picture.goals[i]
    color = colors.of_hue(goal.hue)
    crayon.posed(pen, Pose(xy(F64(goal.x), F64(goal.base))), () => {
      crayon.blot(pen, cup_shape, color.paler(0.88))
      crayon.dashes(pen, cup_shape[..] + cup_shape[..1], color)
      words = goal.hue.label.split('-').list()
      for line, word in words {
        crayon.write(pen, word, xy(0, F64(23 + 7 * words.size - 14 * line)), 9.0, color, width: 2.8)
      }
    })
  }
}

// Each cup that's in its place wears a sticker of the color that it should end up. When the try is
// over, the sticker gets a tick or a cross.
pub fn stickers(pen: Pen, picture: Picture, run: Run) {
  for i, finding in picture.findings(run) {
    goal = picture.goals[i]
    cup = goal.cup_among(run.spots) else continue
    at = run.tower.bodies[cup].pose.to_scene(xy(0, 47))
    color = colors.of_hue(goal.hue)
    if run.is_over() {
      crayon.dot(pen, at, 13.5, colors.paper)
      crayon.dot(pen, at, 11.0, color)
      tick_or_cross(pen, at, finding == :holds(goal.hue))
    } else {
      crayon.blot(pen, shapes.star(at, 13.0), colors.paper)
      crayon.blot(pen, shapes.star(at, 9.0), color)
    }
  }
}

fn tick_or_cross(pen: Pen, at: Vector, is_right: Bool) {
  if is_right {
    crayon.line(pen, [at + xy(-6, 0), at + xy(-2, -5), at + xy(6, 5)], colors.paper, width: 3.2)
  } else {
    for slope in [-5.0, 5.0] {
      crayon.line(pen, [at - xy(5, slope), at + xy(5, slope)], colors.paper, width: 3.2)
    }
  }
}

pub const confetti_seconds = 3.0

// Stars burst from the lemon for a few seconds after a win.
pub fn confetti(pen: Pen, from: Vector, seconds: F64) {
  if seconds >= confetti_seconds { return }
  for i in 0..36 {
    velocity = xy(0, 90) + crayon.jitter(i) * 230.0
    at = from + velocity * seconds - xy(0, 190.0 * seconds * seconds)
    color = [colors.pink, colors.yellow, colors.blue_green, colors.purple][i % 4]
    crayon.posed(
      pen,
      Pose(at, 4.0 * seconds * crayon.wobble(i)),
      () => crayon.solid(pen, shapes.star(Vector {}, 11.0), color, edge: color),
    )
  }
}

pub fn selection(pen: Pen, body: Body) {
  around =
    shapes.rounded(-body.half_width() - 6.0, -5, body.half_width() + 6.0, body.height() + 6.0, 5)
  crayon.posed(
    pen,
    body.pose,
    () => crayon.dashes(pen, around + around[..1], colors.orange, width: 2.4),
  )
}

// What's being carried shows faintly at the pointer, as well as solidly where it would land.
pub fn cargo(pen: Pen, carried: Carry) {
  :piece(piece, _) = carried.cargo else return things.soda_box(pen, carried.middle() + xy(0, 24))
  foot = carried.middle() - xy(0, F64(piece.kind.height) / 2.0)
  crayon.faintly(pen, 0.25, () => things.draw(pen, things.fresh(piece, foot)))
}

// A ghost of each piece of a picture's solution.
pub fn solution(pen: Pen, picture: Picture) {
  for spot in settle(picture.solution) {
    piece = spot.piece
    if piece.kind.is_fixture() { continue }
    ghost = things.fresh(piece, xy(F64(piece.x), F64(spot.base)))
    edges = shapes.box(F64(piece.left()), F64(spot.base), F64(piece.right()), F64(spot.top()))
    crayon.faintly(pen, 0.25, () => things.draw(pen, ghost))
    crayon.dashes(pen, edges + edges[..1], colors.blue, width: 1.8)
  }
}

// On the first picture's empty table, an arrow leads up from the tray.
pub fn first_step(pen: Pen) {
  crayon.write(pen, "Drag a cork", xy(-160, 92), 14.0, colors.purple, width: 2.6)
  crayon.write(pen, "up here", xy(-160, 70), 14.0, colors.purple, width: 2.6)
  crayon.line(pen, shapes.arc(xy(-66, -50), xy(114, 76), 0.25, 0.5), colors.purple)
  crayon.line(pen, [xy(-78, 35), xy(-65, 26), xy(-77, 16)], colors.purple)
  crayon.faintly(
    pen,
    0.35,
    () => things.draw(pen, things.fresh(Piece { kind: :cork, x: -46 }, xy(-46, 0))),
  )
}
