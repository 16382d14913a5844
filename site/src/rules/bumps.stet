// Where a leaning piece meets another piece or the table, each presses on the other just as hard.
import ./body { Body, tick }
import ./vector { Vector, xy }

// Pieces that are stacked exactly aren't bumping, so a corner has to be this far in.
const slack = 0.5

// It takes the weight of this many drops to press a corner one unit further in.
const hardness = 100.0

// However deep a corner is, it's eased out no faster than this, in units a second.
const easing_speed = 20.0

// Each push changes what the others have to hold back, so they're all corrected this many times.
const rounds = 10

// A corner of `mover` that's inside `obstacle`, or inside the table if that's none. `way_out` is
// one unit long, and `depth` is how far the corner is past the slack.
data Bump { mover: Int, obstacle: Int?, at: Vector, way_out: Vector, depth: F64 }

// A push at a bump gives this joint a torque of `arm` times as much.
data Lever { joint: Int, arm: F64 }

// `force` is in drops.
data Push { levers: List<Lever>, depth: F64, force: F64 = 0.0 }

pub fn press_at_bumps(edit bodies: List<Body>) {
  var pushes = find_bumps(bodies).map(bump => Push {
    levers: levers(bodies, bump.mover, bump.obstacle, bump.at, bump.way_out)
      + levers(bodies, bump.obstacle, bump.mover, bump.at, bump.way_out * -1.0),
    depth: bump.depth,
  })

  for _ in 0..rounds {
    for edit push in pushes { push.correct(edit bodies) }
  }
}

fn find_bumps(bodies: [Body]) -> List<Bump> {
  var bumps = List<Bump>()
  outlines = bodies.map(outline)
  for mover, body in bodies {
    if not body.is_standing() or body.kind() == :mobile { continue }
    for at in outlines[mover].corners {
      if at.y < -slack {
        bumps.push(Bump { mover, obstacle: none, at, way_out: xy(0, 1), depth: -at.y - slack })
      }
    }

    for obstacle, other in bodies {
      if obstacle == mover or not outlines[mover].is_near(outlines[obstacle]) { continue }
      if body.joint.support == obstacle or other.joint.support == mover { continue }
      for at in outlines[mover].corners {
        if way_out_of(other, at) is some((way_out, depth)) {
          bumps.push(Bump { mover, obstacle, at, way_out, depth })
        }
      }
    }
  }

  bumps
}

// `low` and `high` are the corners of the upright box around a body.
data Outline { corners: [Vector; 4], low: Vector, high: Vector }

fn outline(body: Body) -> Outline {
  center = body.center()
  across = body.pose.turn(xy(body.half_width(), 0))
  up = center - body.pose.origin
  extent = xy(across.x.abs() + up.x.abs(), across.y.abs() + up.y.abs())
  Outline {
    corners: [
      center - across - up,
      center + across - up,
      center - across + up,
      center + across + up,
    ],
    low: center - extent,
    high: center + extent,
  }
}

fn Outline.is_near(self, other: Outline) -> Bool {
  @low.x < other.high.x
    and other.low.x < @high.x
    and @low.y < other.high.y
    and other.low.y < @high.y
}

// The direction of a body's nearest face, and the point's depth under it, if the point is inside.
fn way_out_of(body: Body, at: Vector) -> (Vector, F64)? {
  point = body.pose.to_piece(at)
  to_side = body.half_width() - point.x.abs()
  if to_side <= slack or not body.is_standing() { return none }
  from_middle = point.y - body.height() / 2.0
  to_end = body.height() / 2.0 - from_middle.abs()
  if to_end <= slack { return none }
  face = if to_side < to_end { xy(point.x.sign(), 0) } else { xy(0, from_middle.sign()) }
  (body.pose.turn(face), min(to_side, to_end) - slack)
}

// The joints under a piece that feel a push from `pusher`. One that carries them both moves them
// together, and feels nothing. Whatever hangs passes a push on by way of its hook.
fn levers(bodies: [Body], piece: Int?, pusher: Int?, at: Vector, direction: Vector) -> List<Lever> {
  joint = piece else return []
  body = bodies[joint]
  if body.joint.is_rigid or carries(bodies, joint, pusher) { return [] }
  passed_at = if body.kind().hangs() { body.pivot() } else { at }
  levers(bodies, body.joint.support, pusher, passed_at, direction)
    + [Lever { joint, arm: (at - body.pivot()).cross(direction) }]
}

// A bump is a stiff spring. It pushes by how deep the corner is about to be, allowing for the push
// itself, so that it neither bounces nor rattles. It never pulls.
fn Push.correct(edit self, edit bodies: List<Body>) {
  parting_speed = @levers.sum(lever => bodies[lever.joint].spin * lever.arm)
  speed_per_drop = @levers.sum(lever => bodies[lever.joint].spin_from(lever.arm) * lever.arm)
  seconds_ahead = tick + @depth / easing_speed
  shortfall = hardness * (@depth - parting_speed * seconds_ahead) - @force
  more = max(shortfall / (1.0 + hardness * speed_per_drop * seconds_ahead), -@force)
  @force += more
  for lever in @levers {
    edit body = bodies[lever.joint]
    body.spin += body.spin_from(more * lever.arm)
  }
}

fn carries(bodies: [Body], carrier: Int, piece: Int?) -> Bool {
  carried = piece else return false
  carried == carrier or carries(bodies, carrier, bodies[carried].joint.support)
}
