// How a tower leans under its own weight and the liquid's.
import ./body { Body, tick }
import ./joints { joint_for }
import ./liquids { Load }
import ./mix { parts_per_drop }
import ./pieces { Piece }
import ./stack { settle }
import ./vector { Pose, Vector, xy }
import ./vessels

// Each body comes after the one that supports it.
pub type Tower { pub readonly bodies: List<Body> }

// All that a joint carries. `moment` is the sum of each weight times its position.
data Burden { weight: F64 = 0.0, moment: Vector = Vector {} }

fn Burden.add(edit self, weight: F64, at: Vector) {
  @weight += weight
  @moment += at * weight
}

pub fn Tower.new(stack: [Piece], loads: [Load]) -> Tower {
  spots = settle(stack)
  var tower = Tower { bodies: [] }
  for i, spot in spots {
    pose = Pose(xy(F64(spot.piece.x), F64(spot.base)))
    tower.bodies.push(Body { piece: spot.piece, joint: joint_for(spot, spots[..i]), pose })
  }

  tower.bed_in(loads)
  tower
}

// Stiffens each joint by as much as its first load is top-heavy, so that a straight tower can stand
// at any height. It's lopsided weight, and new weight, that make one lean.
fn Tower.bed_in(edit self, loads: [Load]) {
  burdens = @burdens(loads)
  for i, burden in burdens {
    edit body = @bodies[i]
    top_heaviness = burden.moment.y - burden.weight * body.pivot().y
    if not body.kind().hangs() { body.joint.spring += top_heaviness }

    // A pan has no spring, and it's gravity that swings it back.
    body.joint.inertia = if body.kind() == :pan {
      burden.weight * body.joint.pin.y
    } else {
      body.joint.spring
    }
  }
}

fn Tower.burdens(self, loads: [Load]) -> List<Burden> {
  var burdens = List.filled(@bodies.size, Burden {})
  for load in loads {
    body = @bodies[load.piece]
    drops = F64(load.parts) / parts_per_drop
    burdens[load.piece].add(
      drops,
      body.pose.to_scene(load.at else vessels.liquid_center(body, drops)),
    )
  }

  for i, body in reverse @bodies {
    burdens[i].add(body.kind().weight, body.center())
    if body.is_standing() and body.joint.support is some(support) {
      burdens[support].weight += burdens[i].weight
      burdens[support].moment += burdens[i].moment
    }
  }

  burdens
}

// Lets the tower sway for one tick.
pub fn Tower.sway(edit self, loads: [Load]) {
  burdens = @burdens(loads)
  for i, burden in burdens {
    edit body = @bodies[i]
    if body.is_standing() and not body.joint.is_rigid {
      body.twist(burden.weight * body.pivot().x - burden.moment.x)
    }
  }

  for i in 0..@bodies.size {
    if @bodies[i].is_standing() and not @bodies[i].joint.is_rigid { @turn(i) }
  }
}

fn Tower.turn(edit self, i: Int) {
  under = if @bodies[i].joint.support is some(support) {
    @bodies[support].pose
  } else {
    Pose(Vector {})
  }

  edit body = @bodies[i]
  body.lean += body.spin * tick
  angle = if body.kind().hangs() { body.lean } else { under.angle + body.lean }
  body.pose = Pose.pinned(body.joint.pin, under.to_scene(body.joint.seat), angle)
}
