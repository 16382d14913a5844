// Outlines, as lists of points.
import math { tau }
import ../rules/vector { Vector, xy }

pub fn box(left: F64, bottom: F64, right: F64, top: F64) -> List<Vector> {
  [xy(left, bottom), xy(right, bottom), xy(right, top), xy(left, top)]
}

// A box with its corners cut off, which a crayon makes look round.
pub fn rounded(left: F64, bottom: F64, right: F64, top: F64, corner: F64) -> List<Vector> {
  [
    xy(left + corner, bottom),
    xy(right - corner, bottom),
    xy(right, bottom + corner),
    xy(right, top - corner),
    xy(right - corner, top),
    xy(left + corner, top),
    xy(left, top - corner),
    xy(left, bottom + corner),
  ]
}

// Part of an oval. `from` and `to` are in turns, counterclockwise from the right.
pub fn arc(center: Vector, radii: Vector, from: F64, to: F64) -> List<Vector> {
  steps = ((to - from).abs() * (radii.x + radii.y) / 2.5).to_int_clamped(8, 32)
  List.filled_by(steps + 1, i => {
    angle = tau * (from + (to - from) * F64(i) / F64(steps))
    center + xy(radii.x * angle.cos(), radii.y * angle.sin())
  })
}

pub fn oval(center: Vector, radii: Vector) -> List<Vector> { arc(center, radii, 0.0, 1.0) }
pub fn circle(center: Vector, radius: F64) -> List<Vector> { oval(center, xy(radius, radius)) }

pub fn star(center: Vector, radius: F64) -> List<Vector> {
  List.filled_by(10, i => {
    angle = tau * F64(i) / 10.0
    center + xy(angle.sin(), angle.cos()) * (if i % 2 == 0 { radius } else { radius / 2.0 })
  })
}

// The part of an outline that's under a level.
pub fn below(outline: [Vector], level: F64) -> List<Vector> {
  var part = List<Vector>()
  for i, from in outline {
    if from.y <= level { part.push(from) }
    if crossing(from, outline[(i + 1) % outline.size], level) is some(x) { part.push(xy(x, level)) }
  }

  part
}

// Where a level first enters an outline and last leaves it.
pub fn span(outline: [Vector], level: F64) -> (F64, F64)? {
  var left = F64.infinity(), right = -F64.infinity()
  for i, from in outline {
    x = crossing(from, outline[(i + 1) % outline.size], level) else continue
    left = min(left, x)
    right = max(right, x)
  }

  if left <= right { (left, right) } else { none }
}

fn crossing(from: Vector, to: Vector, level: F64) -> F64? {
  if (from.y <= level) == (to.y <= level) { return none }
  from.x + (to.x - from.x) * (level - from.y) / (to.y - from.y)
}

test "a level cuts a triangle" {
  triangle = [xy(0, 0), xy(4, 4), xy(-4, 4)]
  expect below(triangle, 1.0) == [xy(0, 0), xy(1, 1), xy(-1, 1)]
  expect span(triangle, 2.0) == (-2.0, 2.0) and span(triangle, 5.0) is none
}
