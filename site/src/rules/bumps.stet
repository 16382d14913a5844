// Stops a leaning piece when it meets another piece or the table. It rests there without pushing.
import ./body { Body }
import ./vector { Vector, xy }

// Pieces that are stacked exactly aren't bumping, so a corner has to be this far in.
const slack = 0.5

// A corner of `mover` that's inside `obstacle`, or inside the table if that's none.
data Bump { mover: Int, obstacle: Int?, at: Vector, way_out: Vector }

pub fn stop_at_bumps(edit bodies: List<Body>) {
  for bump in find_bumps(bodies) {
    stop_joints(edit bodies, bump)
    if bump.obstacle is some(obstacle) {
      stop_joints(edit bodies, Bump {
        mover: obstacle,
        obstacle: bump.mover,
        at: bump.at,
        way_out: bump.way_out * -1.0,
      })
    }
  }
}

fn find_bumps(bodies: [Body]) -> List<Bump> {
  var bumps = List<Bump>()
  outlines = bodies.map(outline)
  for mover, body in bodies {
    if not body.is_standing() or body.kind() == :mobile { continue }
    for at in outlines[mover].corners {
      if at.y < -slack {
        bumps.push(Bump { mover, obstacle: none, at, way_out: xy(0, 1) })
      }
    }

    for obstacle, other in bodies {
      if obstacle == mover or not outlines[mover].is_near(outlines[obstacle]) { continue }
      if body.joint.support == obstacle or other.joint.support == mover { continue }
      for at in outlines[mover].corners {
        if way_out_of(other, at) is some(way_out) {
          bumps.push(Bump { mover, obstacle, at, way_out })
        }
      }
    }
  }

  bumps
}

// `low` and `high` are the corners of the upright box around a body.
data Outline { corners: [Vector; 4], low: Vector, high: Vector }

fn outline(body: Body) -> Outline {
  center = body.center()
  across = body.pose.turn(xy(body.half_width(), 0))
  up = center - body.pose.origin
  extent = xy(across.x.abs() + up.x.abs(), across.y.abs() + up.y.abs())
  Outline {
    corners: [
      center - across - up,
      center + across - up,
      center - across + up,
      center + across + up,
    ],
    low: center - extent,
    high: center + extent,
  }
}

fn Outline.is_near(self, other: Outline) -> Bool {
  @low.x < other.high.x
    and other.low.x < @high.x
    and @low.y < other.high.y
    and other.low.y < @high.y
}

// The direction of a body's nearest face, if the point is inside it.
fn way_out_of(body: Body, at: Vector) -> Vector? {
  point = body.pose.to_piece(at)
  to_side = body.half_width() - point.x.abs()
  if to_side <= slack or not body.is_standing() { return none }
  from_middle = point.y - body.height() / 2.0
  to_end = body.height() / 2.0 - from_middle.abs()
  if to_end <= slack { return none }
  body.pose.turn(if to_side < to_end { xy(point.x.sign(), 0) } else { xy(0, from_middle.sign()) })
}

// Stops each joint under the mover that's driving it further in. A joint that carries the obstacle
// too moves them together, and is left alone.
fn stop_joints(edit bodies: List<Body>, bump: Bump) {
  var joint = bump.mover
  while not carries(bodies, joint, bump.obstacle) {
    edit body = bodies[joint]
    if body.spin * (bump.at - body.pivot()).cross(bump.way_out) < 0.0 { body.spin = 0.0 }
    joint = body.joint.support else return
  }
}

fn carries(bodies: [Body], carrier: Int, piece: Int?) -> Bool {
  carried = piece else return false
  carried == carrier or carries(bodies, carrier, bodies[carried].joint.support)
}
