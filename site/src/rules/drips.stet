// Where a drop that's on its way goes next.
import ./body { Body, gravity, tick }
import ./liquids { Course, Drip }
import ./vector { Vector, xy }
import ./vessels { takes_in }

// Speeds are in units a second. A drop falls less than a ruler's thickness in a tick, so that it
// can't skip through one.
const fastest_fall = 400.0
const trickle_speed = 130.0

// A drop doesn't run along a surface that slopes less than this, in radians.
const running_slope = 0.03

pub type Fate = goes_on(Course) | lands_in(piece: Int) | lands_on_table(x: F64)

pub fn next(drip: Drip, bodies: [Body]) -> Fate {
  match drip.course {
    :falling(at, velocity) => fall(at, speed_up(velocity), bodies)
    :trickling(piece, at) => trickle(piece, at, bodies)
  }
}

pub fn miss_everything(drip: Drip, bodies: [Body]) -> Fate {
  match drip.course {
    :falling(at, velocity) => fall(at, speed_up(velocity), [])
    :trickling(piece, at) => drop_from(bodies[piece], at)
  }
}

fn speed_up(velocity: Vector) -> Vector {
  xy(velocity.x, max(velocity.y - gravity * tick, -fastest_fall))
}

fn fall(from: Vector, velocity: Vector, bodies: [Body]) -> Fate {
  at = from + velocity * tick
  if at.y <= 0.0 { return :lands_on_table(at.x) }
  for piece, body in reverse bodies {
    point = body.pose.to_piece(at)
    if not body.is_standing() or not body.encloses(point) { continue }

    // A drop that has just come off a ledge mustn't stick to the underside of what overhangs it, or
    // it would creep back and go round for ever.
    if body.pose.to_piece(from).y < 3.0 { continue }
    if takes_in(body, point) { return :lands_in(piece) }
    return :goes_on(
      :trickling(piece, if is_flat(body) { xy(point.x, body.height()) } else { point })
    )
  }

  :goes_on(:falling(at, velocity))
}

// A drop runs along the top of a flat piece, and down the outside of any other.
fn is_flat(body: Body) -> Bool { body.kind() is :ruler | :spoon | :pan }

fn trickle(piece: Int, at: Vector, bodies: [Body]) -> Fate {
  body = bodies[piece]
  if not body.is_standing() { return drop_from(body, at) }
  if at.y >= body.height() { return run_along(piece, at, bodies) }
  if at.y > 0.0 {
    return :goes_on(:trickling(piece, xy(at.x, max(at.y - trickle_speed * tick, 0.0))))
  }

  leave_foot(piece, at, bodies)
}

fn run_along(piece: Int, at: Vector, bodies: [Body]) -> Fate {
  body = bodies[piece]
  if takes_in(body, at) { return :lands_in(piece) }
  if sponge_at(body.pose.to_scene(at + xy(0, 4)), bodies) is some(sponge) {
    return :lands_in(sponge)
  }

  // A spoon's handle is bent down toward its bowl.
  slope = (if body.kind() == :spoon { 0.12 * body.piece.facing() } else { 0.0 }) - body.pose.angle
  if slope.abs() < running_slope { return :goes_on(:trickling(piece, at - xy(0, 1))) }
  ahead = at + xy(slope.sign() * trickle_speed * tick, 0)
  if ahead.x.abs() <= body.half_width() { return :goes_on(:trickling(piece, ahead)) }
  :goes_on(:falling(body.pose.to_scene(ahead - xy(0, 6)), xy(40.0 * slope.sign(), 0)))
}

fn sponge_at(at: Vector, bodies: [Body]) -> Int? {
  bodies.find_where(
    body => body.kind() == :sponge and body.is_standing() and body.encloses(body.pose.to_piece(at))
  )
}

// A drop creeps along the underside of a piece until it reaches what the piece stands on.
fn leave_foot(piece: Int, at: Vector, bodies: [Body]) -> Fate {
  body = bodies[piece]
  support = body.joint.support else return drop_from(body, at)
  if body.kind().hangs() { return drop_from(body, at) }
  under = bodies[support]
  x = at.x - body.joint.pin.x + body.joint.seat.x
  if x.abs() > under.half_width() {
    return :goes_on(:trickling(piece, at - xy(x.sign() * trickle_speed * tick, 0)))
  }

  if under.kind() == :sponge { return :lands_in(support) }

  // What oozes from a full sponge goes over the edge, or the sponge would soak it up again.
  stays_on_top = is_flat(under) and body.kind() != :sponge
  :goes_on(:trickling(support, xy(x, under.height() - (if stays_on_top { 0.0 } else { 1.0 }))))
}

fn drop_from(body: Body, at: Vector) -> Fate {
  :goes_on(:falling(body.pose.to_scene(at), Vector {}))
}
