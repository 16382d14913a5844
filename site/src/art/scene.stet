// The tower, and all the liquid around it.
import ../rules/picture { Picture }
import ../rules/run { Run }
import ../rules/body { Body }
import ../rules/vector { Pose, xy }
import ./colors
import ./crayon { Pen }
import ./faces { Mood }
import ./juice
import ./shapes
import ./sheet { Frame }
import ./things { Thing }

// This much of the table shows under the tower.
pub const table_depth = 56.0

// A scene is four units wide for every three that it's high.
pub fn frame(picture: Picture) -> Frame {
  reach = F64(picture.reach())
  Frame { left: -reach, top: 1.5 * reach - table_depth, width: 2.0 * reach }
}

pub fn draw(pen: Pen, run: Run, top: F64, inked: F64) {
  for puddle in run.liquids.puddles { juice.puddle(pen, puddle) }
  for body in run.tower.bodies { strings(pen, body, top) }
  for is_standing in [true, false] {
    for i, body in run.tower.bodies {
      if body.is_standing() != is_standing { continue }
      contents = run.liquids.held[i]
      things.draw(pen, Thing {
        piece: body.piece,
        pose: body.pose,
        contents,
        foam: run.brims[i].foam,
        mood: mood(run, i),
        inked,
      })

      if is_standing { putty(pen, body, run.tower.bodies) }
    }
  }

  for drip in run.liquids.drips { juice.drip(pen, drip, run.tower.bodies) }
}

fn mood(run: Run, piece: Int) -> Mood {
  body = run.tower.bodies[piece]
  if body.footing is :fallen { return :dizzy }
  if run.brims[piece].foam > 10.0 { return :straining }
  if body.pose.angle.abs() > 0.5 and not run.is_over() { return :startled }
  if run.liquids.held[piece].hue() == :purple { :calm } else { :glad }
}

fn strings(pen: Pen, body: Body, top: F64) {
  hook = body.pivot()
  twine = colors.silver.darker(0.4)
  match body.kind() {
    :mobile => crayon.line(pen, [hook, xy(hook.x, top)], twine, width: 1.8)
    :pan => crayon.line(
      pen,
      [body.pose.to_scene(xy(-51, 8)), hook, body.pose.to_scene(xy(51, 8))],
      twine,
      width: 1.5,
    )
    else => {}
  }
}

// A cup whose middle is past the edge of its cork would look as if it should fall.
fn putty(pen: Pen, body: Body, bodies: [Body]) {
  under = bodies[body.joint.support else return]
  if body.kind() != :cup or under.kind() != :cork { return }
  if under.piece.left() <= body.piece.x <= under.piece.right() { return }
  crayon.posed(pen, Pose(body.pivot(), (body.pose.angle + under.pose.angle) / 2.0), () => {
    crayon.solid(pen, shapes.oval(xy(0, 0), xy(11, 6.5)), colors.green, seed: body.piece.x)
  })
}
