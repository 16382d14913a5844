// A point or a direction in the scene. The origin is the middle of the tabletop, and y points up.
pub data Vector { x: F64 = 0.0, y: F64 = 0.0 }
pub Vector is vector

pub fn xy(x: F64, y: F64) -> Vector { Vector { x, y } }

pub fn Vector.length(self) -> F64 { (@x * @x + @y * @y).sqrt() }
pub fn Vector.cross(self, other: Vector) -> F64 { @x * other.y - @y * other.x }

// Where a piece is. `origin` is the middle of its foot, and `angle` is counterclockwise, in
// radians.
pub type Pose { pub readonly origin: Vector, pub readonly angle: F64, cos: F64, sin: F64 }

pub fn Pose.new(origin: Vector, angle: F64 = 0.0) -> Pose {
  Pose { origin, angle, cos: angle.cos(), sin: angle.sin() }
}

// The pose at an angle that puts the piece's own point `pin` at the scene's point `at`.
pub fn Pose.pinned(pin: Vector, at: Vector, angle: F64) -> Pose {
  turned = Pose(Vector {}, angle)
  Pose { ..turned, origin: at - turned.turn(pin) }
}

pub fn Pose.turn(self, direction: Vector) -> Vector {
  xy(direction.x * @cos - direction.y * @sin, direction.x * @sin + direction.y * @cos)
}

pub fn Pose.to_scene(self, point: Vector) -> Vector { @origin + @turn(point) }

pub fn Pose.to_piece(self, point: Vector) -> Vector {
  offset = point - @origin
  xy(offset.x * @cos + offset.y * @sin, offset.y * @cos - offset.x * @sin)
}

test "a pinned point stays put, and going to the scene and back changes nothing" {
  pose = Pose.pinned(xy(10, 0), xy(5, 5), 0.5)
  expect (pose.to_scene(xy(10, 0)) - xy(5, 5)).length() < 0.000001
  expect (pose.to_piece(pose.to_scene(xy(3, 7))) - xy(3, 7)).length() < 0.000001
  expect pose.to_scene(xy(20, 0)).y > 5.0
}
