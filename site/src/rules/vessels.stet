// How liquid sits in the pieces that can hold it.
import ./body { Body }
import ./pieces { Kind }
import ./vector { Vector, xy }

// How far a spoon's bowl is from its middle.
pub const bowl_offset = 46.0

// How many drops an upright piece holds.
pub table capacity(kind: Kind) -> F64 {
  :cup    => 100.0
  :teapot => 100.0
  :sponge => 120.0
  :spoon  => 16.0
  else    => 0.0
}

// The point of the piece at which its liquid's weight acts. Liquid slops toward the low side.
pub fn liquid_center(body: Body, drops: F64) -> Vector {
  match body.kind() {
    :cup | :teapot =>
      xy(-8.0 * body.pose.angle, body.height() * drops / capacity(body.kind()) / 2.0)
    :spoon => xy(bowl_offset * body.piece.facing(), body.height() / 2.0)
    else => xy(0, body.height() / 2.0)
  }
}
