// Draws on a canvas as a child would with a wax crayon: lines wander, and coloring goes over them.
import browser
import random
import ../rules/vector { Pose, Vector, xy }
import ./alphabet
import ./colors { Color }
import ./shapes

pub type Pen = CanvasRenderingContext2D

const wobbles: List<F64> = make_wobbles()

fn make_wobbles() -> List<F64> {
  var rng = random.new(7)
  List.filled_by(509, _ => 2.0 * rng.float() - 1.0)
}

// A number from -1 to 1 that's always the same for a seed, so that a drawing holds still.
pub fn wobble(seed: Int) -> F64 { wobbles[seed.floor_mod(wobbles.size)] }

pub fn jitter(seed: Int) -> Vector { xy(wobble(2 * seed), wobble(2 * seed + 1)) }

// A line is gone over twice, since wax never covers in one pass.
pub fn line(pen: Pen, points: [Vector], color: Color, width: F64 = 2.8, seed: Int = 0) {
  pen.stroke_style = color.css()
  for pass in 0..2 {
    pen.line_width = if pass == 0 { width } else { width * 0.5 }
    wander(pen, points, min(width * 0.3, 1.0) * F64(1 + pass), seed + 61 * pass)
    pen.stroke()
  }
}

fn wander(pen: Pen, points: [Vector], stray: F64, seed: Int) {
  pen.begin_path()
  var count = seed
  for i, to in points {
    from = points[max(i - 1, 0)]
    length = (to - from).length()
    steps = (length / 16.0).to_int_clamped(1, 80)
    for step in 1..=steps {
      count += 1
      at = from + (to - from) * (F64(step) / F64(steps)) + jitter(count) * min(stray, length / 9.0)
      pen.line_to(at.x, at.y)
    }
  }
}

pub fn outline(pen: Pen, points: [Vector], color: Color, width: F64 = 2.8, seed: Int = 0) {
  line(pen, points + points[..1], color, width: width, seed: seed)
}

pub fn dashes(pen: Pen, points: [Vector], color: Color, width: F64 = 2.8) {
  pen.set_line_dash([6.0, 7.0])
  pen.stroke_style = color.css()
  pen.line_width = width
  wander(pen, points, 0.8, 0)
  pen.stroke()
  pen.set_line_dash(List<F64>())
}

pub fn blot(pen: Pen, points: [Vector], color: Color) {
  pen.fill_style = color.css()
  pen.begin_path()
  for at in points { pen.line_to(at.x, at.y) }
  pen.fill()
}

// Colors an outline in with one zigzag, from the bottom up. `slant` is its slope in radians.
pub fn scribble(
  pen: Pen,
  points: [Vector],
  color: Color,
  gap: F64 = 2.6,
  slant: F64 = 0.6,
  seed: Int = 0,
) {
  hand = Pose(Vector {}, slant)
  turned = points.map(point => hand.to_piece(point))
  bottom = turned.min_by(point => point.y)?.y else return
  pen.stroke_style = color.css()
  pen.line_width = gap * 1.05
  pen.begin_path()
  var row = 0
  loop {
    level = bottom + gap * (F64(row) + 0.5)
    (left, right) = shapes.span(turned, level) else break
    at = hand.to_scene(
      xy(if row % 2 == 0 { left } else { right }, level) + jitter(seed + row) * (gap * 0.6)
    )
    pen.line_to(at.x, at.y)
    row += 1
  }

  pen.stroke()
}

// A shape that's colored in and then outlined. It hides what's behind it.
pub fn solid(pen: Pen, points: [Vector], color: Color, edge: Color? = none, seed: Int = 0) {
  blot(pen, points, color.paler(0.55))
  scribble(pen, points, color, seed: seed)
  outline(pen, points, edge else color.darker(0.5), width: 2.4, seed: seed)
}

pub fn dot(pen: Pen, at: Vector, radius: F64, color: Color) {
  pen.fill_style = color.css()
  pen.begin_path()
  pen.arc(at.x, at.y, radius, 0, 7)
  pen.fill()
}

// Draws in a piece's own coordinates.
pub fn posed(pen: Pen, pose: Pose, draw: fn()) {
  pen.save()
  pen.translate(pose.origin.x, pose.origin.y)
  pen.rotate(pose.angle)
  draw()
  pen.restore()
}

pub fn faintly(pen: Pen, strength: F64, draw: fn()) {
  pen.save()
  pen.global_alpha = strength
  draw()
  pen.restore()
}

// Writes words that are centered on a point, with capitals of that height.
pub fn write(pen: Pen, words: Str, at: Vector, height: F64, color: Color, width: F64 = 2.0) {
  writing = alphabet.write(words)
  path = Path2D()
  for letter in writing.letters {
    path.add_path(Path2D(letter.path), e: letter.x - writing.width / 2.0, f: letter.y - 7.0)
  }

  posed(pen, Pose(at), () => {
    pen.scale(height / 14.0, -height / 14.0)
    pen.stroke_style = color.css()
    pen.line_width = width
    pen.stroke(path)
  })
}
