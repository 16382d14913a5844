// How each kind of piece looks. Each is drawn around the middle of its foot, facing right.
import browser
import ../rules/mix { Mix }
import ../rules/pieces { Piece, mobile_arm }
import ../rules/vector { Pose, Vector, xy }
import ../rules/vessels
import ./colors { ink }
import ./crayon { Pen }
import ./faces { Mood }
import ./juice
import ./shapes

pub const cup_shape = [xy(-33, 60), xy(-29, 4), xy(-25, 0), xy(25, 0), xy(29, 4), xy(33, 60)]

const teapot_shape = [
  xy(-31, 64), xy(-29, 56), xy(-38, 44), xy(-41, 28), xy(-39, 11), xy(-32, 0),
  xy(32, 0), xy(39, 11), xy(41, 28), xy(38, 44), xy(29, 56), xy(31, 64),
]

const bowl_shape: List<Vector> = shapes.arc(xy(vessels.bowl_offset, 14), xy(23, 16), 0.5, 1.0)

// A piece as it's to be drawn. `inked` is the share of its liquid that has been scribbled in so
// far.
pub data Thing {
  piece: Piece,
  pose: Pose,
  contents: Mix,
  foam: F64 = 0.0,
  mood: Mood = :calm,
  inked: F64 = 1.0,
}

// A piece as it comes from the tray.
pub fn fresh(piece: Piece, foot: Vector) -> Thing {
  Thing { piece, pose: Pose(foot), contents: vessels.first_contents(piece) }
}

pub fn draw(pen: Pen, thing: Thing) {
  claim before juice.fill(_, _, _, _, mix) { mix == thing.contents }
  claim before juice.foam(_, _, _, _, _, mix) { mix == thing.contents }

  seed = thing.piece.x
  match thing.piece.kind {
    :cup => liquid(pen, thing, cup_shape, 0.0, 26.0)
    :teapot => liquid(pen, thing, teapot_shape, 0.0, 26.0)
    :spoon => liquid(pen, thing, bowl_shape, vessels.bowl_offset, 14.0)
    else => {}
  }

  crayon.posed(pen, thing.pose, () => {
    pen.scale(thing.piece.facing(), 1)
    match thing.piece.kind {
      :cup => cup(pen, thing.mood, seed)
      :cork => cork(pen, seed)
      :ruler => ruler(pen)
      :spoon => spoon(pen)
      :sponge => sponge(pen, thing.contents)
      :teapot => teapot(pen, thing.mood)
      :book => book(pen, seed)
      :jar => jar(pen, seed)
      :mobile => mobile(pen)
      :pan => crayon.solid(pen, [xy(-53, 9), xy(-47, 0), xy(47, 0), xy(53, 9)], colors.orange)
    }
  })
}

fn liquid(pen: Pen, thing: Thing, shape: [Vector], middle: F64, half_width: F64) {
  facing = thing.piece.facing()
  inside = shape.map(point => xy(point.x * facing, point.y))
  height = F64(thing.piece.kind.height)
  per_drop = height / vessels.capacity(thing.piece.kind)
  depth = thing.contents.in_drops() * per_drop * thing.inked
  crayon.blot(pen, inside.map(point => thing.pose.to_scene(point)), colors.sky.paler(0.9))
  juice.fill(pen, thing.pose, inside, depth, thing.contents)
  over_liquid = Pose(thing.pose.to_scene(xy(middle * facing, 0)), thing.pose.angle)
  juice.foam(
    pen,
    over_liquid,
    half_width,
    depth,
    min(depth + thing.foam * per_drop, height + 8.0),
    thing.contents,
  )
}

fn cup(pen: Pen, mood: Mood, seed: Int) {
  crayon.line(pen, [xy(-33, 60), xy(33, 60)], colors.silver, width: 1.6, seed: seed)
  crayon.line(pen, cup_shape, ink, width: 3.0, seed: seed)
  crayon.line(pen, [xy(-25, 52), xy(-24, 39)], colors.sky.paler(0.3))
  faces.draw(pen, xy(0, 19), mood)
}

fn cork(pen: Pen, seed: Int) {
  crayon.solid(
    pen,
    shapes.rounded(-12, 0.5, 12, 47.5, 3),
    colors.tan,
    edge: colors.brown,
    seed: seed,
  )
  for i in 0..7 {
    crayon.dot(pen, xy(7.0 * crayon.wobble(seed + i), 6.0 + 6.0 * F64(i)), 1.3, colors.brown)
  }
}

fn ruler(pen: Pen) {
  crayon.solid(pen, shapes.box(-112, -0.5, 112, 8.5), colors.yellow, edge: colors.brown)
  for mark in -10..=10 {
    x = 10.0 * F64(mark)
    crayon.line(
      pen,
      [xy(x, 8), xy(x, if mark % 5 == 0 { 1.0 } else { 4.5 })],
      if mark == 0 { colors.red } else { colors.brown },
      width: 1.5,
    )
  }
}

fn spoon(pen: Pen) {
  edge = colors.silver.darker(0.6)
  crayon.solid(
    pen,
    [xy(-68, 9), xy(-62, 3), xy(-10, 1), xy(28, 2), xy(25, 9), xy(-20, 9), xy(-62, 14)],
    colors.silver,
    edge: edge,
  )
  crayon.line(pen, bowl_shape, colors.silver, width: 5.5)
  crayon.outline(pen, bowl_shape, edge, width: 2.0)
}

fn sponge(pen: Pen, contents: Mix) {
  shape = shapes.rounded(-36, 0, 36, 28, 5)
  crayon.solid(pen, shape, colors.yellow.toward(colors.green, 0.25))
  juice.fill(
    pen,
    Pose(Vector {}),
    shape,
    28.0 * contents.in_drops() / vessels.capacity(:sponge),
    contents,
  )
  for i in 0..9 {
    at = xy(7.0 * F64(i) - 28.0, 9.0 + 10.0 * F64(i % 2)) + crayon.jitter(i) * 3.0
    crayon.dot(pen, at, 2.4 + crayon.wobble(i), colors.green.darker(0.3))
  }
}

fn teapot(pen: Pen, mood: Mood) {
  tip = vessels.spout
  spout = [xy(40, 13), xy(55, 21), tip + xy(2, -3), tip + xy(-7, 3), xy(50, 34), xy(41, 32)]
  crayon.solid(pen, spout, colors.sky, edge: colors.blue)
  crayon.line(pen, shapes.arc(xy(-40, 32), xy(13, 16), 0.22, 0.75), colors.blue, width: 4.5)
  crayon.line(pen, [xy(-31, 64), xy(31, 64)], colors.sky, width: 1.8)
  crayon.line(pen, teapot_shape, colors.blue, width: 3.4)
  for i in -2..=2 { crayon.dot(pen, xy(11.0 * F64(i), 51), 2.4, colors.blue) }
  faces.draw(pen, xy(2, 20), mood)
}

fn book(pen: Pen, seed: Int) {
  cover = [colors.red, colors.green, colors.blue, colors.orange][(seed / 4).floor_mod(4)]
  crayon.solid(pen, shapes.rounded(-72, 0, 72, 32, 3), cover.paler(0.15), seed: seed)
  crayon.blot(pen, shapes.box(-40, 8, 40, 24), colors.paper)
  crayon.line(
    pen,
    List.filled_by(17, i => xy(4.0 * F64(i) - 32.0, 16.0 + 4.0 * crayon.wobble(seed + i))),
    ink,
    width: 1.5,
  )
  for x in [-56.0, 56.0] { crayon.line(pen, [xy(x, 3), xy(x, 29)], colors.yellow) }
}

fn jar(pen: Pen, seed: Int) {
  crayon.solid(pen, shapes.rounded(-28, 0, 28, 61, 7), colors.orange, seed: seed)
  crayon.solid(pen, shapes.box(-27, 61, 27, 72), colors.red, seed: seed)
  crayon.blot(pen, shapes.oval(xy(0, 30), xy(19, 16)), colors.paper)
  crayon.dot(pen, xy(0, 28), 8.0, colors.orange)
  crayon.line(pen, [xy(0, 35), xy(7, 40)], colors.green, width: 4.0)
}

fn mobile(pen: Pen) {
  crayon.line(pen, [xy(-mobile_arm, 0), xy(mobile_arm, 0)], colors.brown, width: 6.0)
  for x in [-1.0, 1.0] { crayon.dot(pen, xy(x * mobile_arm, 0), 6.0, colors.red) }
  crayon.solid(pen, shapes.star(Vector {}, 16.0), colors.yellow, edge: colors.orange)
}

pub fn soda_box(pen: Pen, middle: Vector) {
  crayon.posed(pen, Pose(middle, 0.15), () => {
    crayon.solid(pen, shapes.box(-22, -26, 22, 26), colors.blue_green)
    crayon.blot(pen, shapes.box(-20, -9, 20, 11), colors.paper)
    crayon.write(pen, "soda", xy(0, 1), 9.5, ink, width: 3.0)
  })
}
