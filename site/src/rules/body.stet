// A piece once the stack has been let go. It rocks on a springy joint where it meets its support.
import math { pi }
import ./pieces { Kind, Piece }
import ./vector { Pose, Vector, xy }

// The rules always advance by this many seconds, so that a squeeze goes the same on every screen.
pub const tick = 1.0 / 60.0
pub const gravity = 900.0

// These say how quickly a joint swings, in radians a second, and how quickly the swinging dies
// down.
const swing_rate = 5.5
const damping = 2.6

// A flat foot has used half of its grip by this lean.
const grip_lean = 0.03

// `pin` is the point of the piece that it turns on, and `seat` is the same point on its support, or
// in the scene if it has none. `grip` is the torque that a flat foot takes before it rolls onto its
// edge, and `spring` is the torque that each radian of lean pushes back with.
pub data Joint {
  support: Int? = none,
  pin: Vector = Vector {},
  seat: Vector,
  is_rigid: Bool = false,
  grip: F64 = 0.0,
  spring: F64 = 0.0,
  inertia: F64 = 1.0,
}

pub type Footing = standing | tumbling(velocity: Vector) | fallen

// `lean` is measured from the support, except that what hangs is measured from the vertical.
pub data Body {
  piece: Piece,
  joint: Joint,
  pose: Pose,
  lean: F64 = 0.0,
  spin: F64 = 0.0,
  footing: Footing = :standing,
}

pub spec fn have_same_pieces(a: [Body], b: [Body]) -> Bool {
  a.size == b.size and every i in 0..a.size { a[i].piece == b[i].piece }
}

pub fn Body.kind(self) -> Kind { @piece.kind }
pub fn Body.half_width(self) -> F64 { F64(@piece.kind.width) / 2.0 }
pub fn Body.height(self) -> F64 { F64(@piece.kind.height) }
pub fn Body.center(self) -> Vector { @pose.to_scene(xy(0, @height() / 2.0)) }
pub fn Body.pivot(self) -> Vector { @pose.to_scene(@joint.pin) }
pub fn Body.is_standing(self) -> Bool { @footing is :standing }

pub spec fn Body.is_untouched(self) -> Bool {
  @footing is :standing and @pose.angle == 0.0 and @lean == 0.0 and @spin == 0.0
}

// Whether a point of the piece is within its outline.
pub fn Body.encloses(self, point: Vector) -> Bool {
  point.x.abs() < @half_width() and 0.0 < point.y < @height()
}

pub fn Body.twist(edit self, torque: F64) {
  resisted = @joint.grip * @lean / (@lean.abs() + grip_lean) + @joint.spring * @lean
  @spin += @spin_from(torque - resisted) - damping * @spin * tick
}

// The spin that a torque adds in one tick.
pub fn Body.spin_from(self, torque: F64) -> F64 {
  swing_rate * swing_rate * torque / @joint.inertia * tick
}

pub fn Body.topple(edit self) {
  side = if @pose.angle > 0.0 { -1.0 } else { 1.0 }
  @footing = :tumbling(xy(70.0 * side, 0))
  @spin = -3.0 * side
}

// A tumbling piece falls in front of the rest of the tower, and stops only at the table.
pub fn Body.tumble(edit self, velocity: Vector) {
  middle = xy(0, @height() / 2.0)
  center = @center() + velocity * tick
  lands_on_side = @kind() is :cup | :cork | :teapot
  lowest = if lands_on_side { @half_width() } else { middle.y }
  if center.y > lowest {
    @pose = Pose.pinned(middle, center, @pose.angle + @spin * tick)
    @footing = :tumbling(velocity - xy(0, gravity * tick))
  } else {
    @pose = Pose.pinned(
      middle,
      xy(center.x, lowest),
      if lands_on_side { @spin.sign() * pi / 2.0 } else { 0.0 },
    )
    @footing = :fallen
    @spin = 0.0
  }
}
