// Liquid: in a vessel, in the air and on the table.
import ../rules/body { Body }
import ../rules/liquids { Drip, Puddle }
import ../rules/mix { Mix }
import ../rules/vector { Pose, Vector, xy }
import ./colors { Color }
import ./crayon { Pen }
import ./shapes

// Scribbles liquid into the outline `inside`, up to `depth` on the vessel's own middle line. The
// surface stays level however the vessel leans, and the scribble is redone as liquid comes and
// goes.
pub fn fill(pen: Pen, pose: Pose, inside: [Vector], depth: F64, mix: Mix) {
  claim before crayon.blot(_, _, wax) { is_a_shade_of(wax, colors.of_mix(mix)) }
  claim before crayon.scribble(_, _, wax) { is_a_shade_of(wax, colors.of_mix(mix)) }

  if mix.volume() == 0 { return }
  wet = shapes.below(inside.map(point => pose.to_scene(point)), pose.to_scene(xy(0, depth)).y)
  color = colors.of_mix(mix)
  seed = 13 * (mix.volume() / 2000)
  crayon.blot(pen, wet, color.paler(0.4))
  crayon.scribble(pen, wet, color.paler(0.2), gap: 3.2, slant: -0.5, seed: seed)
  crayon.scribble(pen, wet, color, gap: 2.8, slant: 0.2, seed: seed)
}

// Heaps bubbles on a liquid, between two heights of its vessel.
pub fn foam(pen: Pen, pose: Pose, half_width: F64, bottom: F64, top: F64, mix: Mix) {
  claim before crayon.dot(_, _, _, wax) { is_a_shade_of(wax, colors.of_mix(mix)) }

  rows = ((top - bottom) / 8.0).ceil().to_int_clamped(0, 9)
  columns = (half_width / 5.0).to_int_clamped(2, 8)
  for i in 0..rows * columns {
    across = 2.0 * F64(i % columns) / F64(columns - 1) - 1.0
    seed = i + mix.volume() / 1000
    at = xy(across * half_width, bottom + 3.0 + 8.0 * F64(i / columns)) + crayon.jitter(seed) * 2.0
    bubble(pen, pose.to_scene(at), 6.0 + 1.5 * crayon.wobble(seed), colors.of_mix(mix))
  }
}

fn bubble(pen: Pen, at: Vector, radius: F64, color: Color) {
  crayon.dot(pen, at, radius, color)
  crayon.dot(pen, at + xy(-0.3, 0.4), radius - 1.5, color.paler(0.85))
}

fn blob(pen: Pen, at: Vector, color: Color, seed: Int) {
  for i in 0..4 {
    bubble(pen, at + crayon.jitter(seed + i) * 7.0, 3.5 + F64(i), color)
  }
}

pub fn drip(pen: Pen, drop: Drip, bodies: [Body]) {
  claim before crayon.dot(_, _, _, wax) { is_a_shade_of(wax, colors.of_mix(drop.mix)) }
  claim before crayon.blot(_, _, wax) { is_a_shade_of(wax, colors.of_mix(drop.mix)) }

  (at, tail) = match drop.course {
    :falling(point, velocity) => (point, velocity * -0.03)
    :trickling(piece, point) => (bodies[piece].pose.to_scene(point + xy(0, 1.5)), Vector {})
  }

  color = colors.of_mix(drop.mix)
  if drop.is_foam { return blob(pen, at, color, drop.mix.lemon) }

  crayon.dot(pen, at, 4.2, color.darker(0.2))
  crayon.blot(pen, [at - xy(3.8, 0), at + xy(3.8, 0), at + tail], color)
  crayon.dot(pen, at + xy(0, 0.6), 3.3, color)
}

pub fn puddle(pen: Pen, spill: Puddle) {
  claim before crayon.blot(_, _, wax) { is_a_shade_of(wax, colors.of_mix(spill.mix)) }
  claim before crayon.scribble(_, _, wax) { is_a_shade_of(wax, colors.of_mix(spill.mix)) }

  size = spill.mix.in_drops().sqrt()
  radii = xy(F64(spill.radius()), 2.0 + 1.3 * size)
  round = shapes.oval(xy(F64(spill.x), -0.7 * radii.y), radii)
  edge = List.filled_by(round.size, i => round[i] + crayon.jitter(i) * (0.3 * size))
  color = colors.of_mix(spill.mix)
  crayon.blot(pen, edge, color.paler(0.35))
  crayon.scribble(pen, edge, color, gap: 2.4, slant: 0.08)
}

// Liquid is drawn in its own color, with paler washes of that under it and a darker rim.
spec fn is_a_shade_of(wax: Color, color: Color) -> Bool {
  identical(wax, color)
    or identical(wax, color.darker(0.2))
    or any share: F64 { 0.0 < share < 0.9 and identical(wax, color.paler(share)) }
}
