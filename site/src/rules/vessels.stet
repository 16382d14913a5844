// How liquid sits in the pieces that can hold it, and how it gets in and out.
import ./body { Body }
import ./liquids { Course }
import ./mix { Mix, drops_of }
import ./pieces { Kind, Piece }
import ./vector { Vector, xy }

// How far a spoon's bowl is from its middle.
pub const bowl_offset = 46.0

// The tip of the spout of a teapot that faces right.
pub const spout = Vector { x: 68.0, y: 46.0 }

// A cup that leans less than this, in radians, can't pour. What runs over clings to its side.
const pouring_lean = 0.1

// How many drops an upright piece holds.
pub table capacity(kind: Kind) -> F64 {
  :cup    => 100.0
  :teapot => 100.0
  :sponge => 120.0
  :spoon  => 16.0
  else    => 0.0
}

// The point of the piece at which its liquid's weight acts. Liquid slops toward the low side.
pub fn liquid_center(body: Body, drops: F64) -> Vector {
  match body.kind() {
    :cup | :teapot =>
      xy(-8.0 * body.pose.angle, body.height() * drops / capacity(body.kind()) / 2.0)
    :spoon => xy(bowl_offset * body.piece.facing(), body.height() / 2.0)
    else => xy(0, body.height() / 2.0)
  }
}

pub fn first_contents(piece: Piece) -> Mix {
  juice = match piece.kind {
    :cup => 50
    :teapot => 45
    else => 0
  }

  drops_of(juice: juice, soda: if piece.has_soda { 5 } else { 0 })
}

// How many drops a piece holds at its present tilt.
pub fn room(body: Body) -> F64 {
  if body.kind() != :sponge and not body.is_standing() { return 0.0 }
  tilt = body.pose.angle
  share = match body.kind() {
    :cup => 1.0 - min(tilt.abs(), 1.5).tan() * body.half_width() / body.height()
    :teapot => 0.6 + 0.7 * tilt * body.piece.facing()
    :spoon => 1.0 - tilt.abs() / 0.45
    else => 1.0
  }

  capacity(body.kind()) * share.clamp(0.0, 1.0)
}

// Whether a drop at this point of a piece goes in.
pub fn takes_in(body: Body, point: Vector) -> Bool {
  is_on_top = point.y > body.height() - 10.0
  match body.kind() {
    :cup => is_on_top
    :teapot => is_on_top and point.x.abs() < 34.0
    :spoon => point.x * body.piece.facing() > bowl_offset - 22.0
    :sponge => true
    else => false
  }
}

pub fn is_leaning(body: Body) -> Bool { body.pose.angle.abs() >= pouring_lean }

// The way that a drop leaves a piece. If the piece is upright, it goes over `either_side`, 1 or -1.
pub fn way_out(body: Body, piece: Int, either_side: F64) -> Course {
  // An upright cup can't pour. What runs over starts down its own side.
  claim if body.piece.kind is :cup and body.pose.angle.abs() < 0.05 {
    result is :trickling(under, at) and under == piece and at.y < F64(Kind.cup.height)
  }

  side = if is_leaning(body) { -body.pose.angle.sign() } else { either_side }
  facing = body.piece.facing()
  match body.kind() {
    :cup if is_leaning(body) => leap(body, xy(35.0 * side, body.height()), xy(24.0 * side, 0))
    :teapot => leap(body, xy(spout.x * facing, spout.y), body.pose.turn(xy(210.0 * facing, 130)))
    :spoon if side == facing or not is_leaning(body) =>
      leap(body, xy(71.0 * facing, 8), xy(24.0 * facing, 0))
    :spoon => :trickling(piece, xy((bowl_offset - 24.0) * facing, body.height()))
    :cup => :trickling(piece, xy(body.half_width() * side, body.height() - 1.0))
    else => :trickling(piece, xy(body.half_width() * side, 0))
  }
}

fn leap(body: Body, from: Vector, velocity: Vector) -> Course {
  :falling(body.pose.to_scene(from), velocity)
}
