// The kitchen behind the tower. It's pale, so that nothing in it looks like a piece to play with.
import math { tau }
import ../rules/vector { Pose, Vector, xy }
import ./colors
import ./crayon { Pen }
import ./scene { table_depth }
import ./shapes
import ./sheet { Frame }

// The tabletop is seen a little from above, between these heights.
const table_back = 14.0
const table_front = -28.0

pub fn draw(pen: Pen, frame: Frame) {
  edge = frame.width / 2.0 + 10.0
  wall(pen, edge, frame.top)
  crayon.faintly(pen, 0.42, () => {
    crayon.posed(pen, Pose(xy(edge - 92.0, frame.top - 78.0), -0.02), () => window(pen))
    crayon.posed(pen, Pose(xy(78.0 - edge, frame.top - 84.0), 0.02), () => shelf(pen))
  })

  tabletop(pen, edge)
}

fn wall(pen: Pen, edge: F64, top: F64) {
  for i in 0..60 {
    patch = xy(edge * (F64(i % 10) / 4.5 - 1.0), top * F64(i / 10) / 5.0) + crayon.jitter(i) * 20.0
    crayon.faintly(pen, 0.075, () => {
      crayon.scribble(
        pen,
        shapes.circle(patch, 62.0),
        colors.sky,
        gap: 7.0,
        slant: 0.9 + 0.2 * crayon.wobble(i),
        seed: i,
      )
    })
  }

  grout = colors.sky.paler(0.5)
  for y in [62.0, 110.0] {
    crayon.line(pen, [xy(-edge, y), xy(edge, y)], grout, width: 2.2)
  }

  for column in -8..=8 {
    x = 52.0 * F64(column)
    crayon.line(pen, [xy(x, table_back), xy(x, 62)], grout, width: 2.2, seed: column)
    crayon.line(pen, [xy(x + 26.0, 62), xy(x + 26.0, 110)], grout, width: 2.2, seed: -column)
  }
}

fn window(pen: Pen) {
  pane = shapes.box(-56, -52, 56, 52)
  crayon.blot(pen, pane, colors.paper)
  crayon.scribble(pen, pane, colors.sky, gap: 4.0)
  crayon.solid(pen, shapes.arc(xy(-6, -52), xy(50, 28), 0.0, 0.5), colors.green)
  sun(pen, xy(27, 25), 12.0)
  crayon.outline(pen, pane, colors.tan, width: 6.0)
  crayon.line(pen, [xy(0, -52), xy(0, 52)], colors.tan, width: 4.0)
  crayon.line(pen, [xy(-56, 0), xy(56, 0)], colors.tan, width: 4.0)
}

pub fn sun(pen: Pen, at: Vector, radius: F64) {
  crayon.solid(pen, shapes.circle(at, radius), colors.yellow, edge: colors.orange)
  for i in 0..10 {
    ray = Pose(at, tau * F64(i) / 10.0)
    crayon.line(
      pen,
      [ray.to_scene(xy(1.3 * radius, 0)), ray.to_scene(xy(1.8 * radius, 0))],
      colors.orange,
      width: radius / 6.0,
      seed: i,
    )
  }
}

// The shelf has what's left of the cabbage, and a spare lemon.
fn shelf(pen: Pen) {
  crayon.solid(pen, shapes.circle(xy(-18, 27), 25.0), colors.purple.paler(0.2))
  crayon.line(pen, shapes.arc(xy(-42, 12), xy(30, 30), -0.04, 0.22), colors.ink, width: 2.0)
  crayon.line(pen, shapes.arc(xy(6, 16), xy(26, 26), 0.28, 0.42), colors.ink, width: 2.0)
  crayon.solid(pen, shapes.oval(xy(30, 14), xy(17, 12)), colors.yellow, edge: colors.orange)
  crayon.solid(pen, shapes.box(-80, -6, 58, 2), colors.tan)
}

fn tabletop(pen: Pen, edge: F64) {
  top = shapes.box(-edge, table_front, edge, table_back)
  crayon.blot(pen, top, colors.tan.paler(0.72))
  crayon.scribble(pen, top, colors.tan.paler(0.45), gap: 3.4, slant: 0.12)
  crayon.line(pen, [xy(-edge, table_back), xy(edge, table_back)], colors.tan)
  side = shapes.box(-edge, -table_depth - 5.0, edge, table_front)
  crayon.solid(pen, side, colors.tan.darker(0.1), edge: colors.brown)
}
