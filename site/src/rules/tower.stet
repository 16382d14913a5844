// How a tower leans under its own weight and the liquid's.
import ./body { Body, have_same_pieces, tick }
import ./bumps { press_at_bumps }
import ./joints { joint_for }
import ./liquids { Load }
import ./mix { parts_per_drop }
import ./pieces { Piece }
import ./stack { settle }
import ./vector { Pose, Vector, xy }
import ./vessels

// A piece comes off when it leans this far, in radians, or when what it stands on slopes this much.
const toppling_lean = 1.15
const slipping_slope = 0.7

// While a tower is being built, a hand keeps each piece from leaning further than this.
const steadied_lean = 0.6

// A joint that turns slower than this, in radians a second, is still. It's far too slow to see,
// since a tower can take seconds to begin to buckle.
const still_spin = 0.002

// Each body comes after the one that supports it.
pub type Tower { pub readonly bodies: List<Body> }
  claim every i, body in @bodies {
    if body.joint.support is some(support) { 0 <= support < i }
  }

// All that a joint carries. The liquid is in whole parts, so that it adds up exactly, and the
// pieces are in drops. `moment` is the sum of each weight times its position.
data Burden { liquid: Int = 0, pieces: F64 = 0.0, moment: Vector = Vector {} }

fn Burden.weight(self) -> F64 { @pieces + F64(@liquid) / parts_per_drop }

pub fn Tower.new(stack: [Piece], loads: [Load]) -> Tower {
  claim result.bodies.size == stack.size
  claim every i in 0..stack.size { result.bodies[i].piece == stack[i] }
  claim every body in result.bodies { body.is_untouched() }

  spots = settle(stack)
  var tower = Tower { bodies: [] }
  for i, spot in spots {
    pose = Pose(xy(F64(spot.piece.x), F64(spot.base)))
    tower.bodies.push(Body { piece: spot.piece, joint: joint_for(spot, spots[..i]), pose })
  }

  tower.bed_in(loads)
  tower
}

// Stiffens each joint by as much as its first load is top-heavy, so that a straight tower can stand
// at any height. It's lopsided weight, and new weight, that make one lean.
fn Tower.bed_in(edit self, loads: [Load]) {
  burdens = @burdens(loads)
  for i, burden in burdens {
    edit body = @bodies[i]
    top_heaviness = burden.moment.y - burden.weight() * body.pivot().y
    if not body.kind().hangs() { body.joint.spring += top_heaviness }

    // A pan has no spring, and it's gravity that swings it back.
    body.joint.inertia = if body.kind() == :pan {
      burden.weight() * body.joint.pin.y
    } else {
      body.joint.spring
    }
  }
}

fn Tower.burdens(self, loads: [Load]) -> List<Burden> {
  claim result.size == @bodies.size
  claim every joint in 0..@bodies.size { result[joint].liquid == @liquid_over(joint, loads) }

  var burdens = List.filled(@bodies.size, Burden {})
  for done, load in loads {
    invariant every joint in 0..@bodies.size {
      burdens[joint].liquid == loads[..done].sum(earlier => earlier.parts_on(joint))
    }

    body = @bodies[load.piece]
    drops = F64(load.parts) / parts_per_drop
    at = body.pose.to_scene(load.at else vessels.liquid_center(body, drops))
    burdens[load.piece].liquid += load.parts
    burdens[load.piece].moment += at * drops
  }

  for i, body in reverse @bodies {
    invariant every joint in 0..@bodies.size {
      burdens[joint].liquid
        == loads.sum(load => load.parts_on(joint)) + @passed_down(joint, i, loads)
    }

    burdens[i].pieces += body.kind().weight
    burdens[i].moment += body.center() * body.kind().weight
    if body.is_standing() and body.joint.support is some(support) {
      burdens[support].liquid += burdens[i].liquid
      burdens[support].pieces += burdens[i].pieces
      burdens[support].moment += burdens[i].moment
    }
  }

  burdens
}

// The liquid on a piece, and on everything that stands on it or hangs from it.
spec fn Tower.liquid_over(self, joint: Int, loads: [Load]) -> Int {
  loads.sum(load => load.parts_on(joint)) + @passed_down(joint, 0, loads)
}

// The liquid that a piece bears by way of the pieces from `first` on.
spec fn Tower.passed_down(self, joint: Int, first: Int, loads: [Load]) -> Int {
  decreases max(@bodies.size - first, 0)

  body = @bodies.get(first) else return 0
  rest = @passed_down(joint, first + 1, loads)
  if body.footing is not :standing or body.joint.support != joint { return rest }
  rest + loads.sum(load => load.parts_on(first)) + @passed_down(first, first + 1, loads)
}

// Lets the tower sway for one tick. Nothing falls while it's steadied.
pub fn Tower.sway(edit self, loads: [Load], is_steadied: Bool = false) {
  claim have_same_pieces(@bodies, old @bodies)

  // Each joint is turned by exactly the liquid that's over it.
  claim before Tower.bear(_, joint, burden, _) {
    burden.liquid == (old self).liquid_over(joint, loads)
  }

  // The joints take their turns in order, and none is left out.
  claim before Tower.bear(_, joint, _, _) { joint == Tower.bear.calls.size }
  claim Tower.bear.calls.size == (old @bodies).size

  burdens = @burdens(loads)
  for joint in 0..burdens.size { @bear(joint, burdens[joint], is_steadied) }
  press_at_bumps(edit @bodies)
  for i in 0..@bodies.size {
    match copy @bodies[i].footing {
      :standing if not is_steadied and @loses_footing(@bodies[i]) => @bodies[i].topple()
      :standing => if not @bodies[i].joint.is_rigid { @turn(i) }
      :tumbling(velocity) => @bodies[i].tumble(velocity)
      :fallen => {}
    }
  }
}

fn Tower.bear(edit self, joint: Int, burden: Burden, is_steadied: Bool) {
  edit body = @bodies[joint]
  if body.joint.is_rigid or not body.is_standing() { return }
  body.twist(burden.weight() * body.pivot().x - burden.moment.x)
  if is_steadied and body.pose.angle * body.spin.sign() > steadied_lean { body.spin = 0.0 }
}

fn Tower.loses_footing(self, body: Body) -> Bool {
  if body.kind().hangs() { return false }
  support = body.joint.support else return false
  under = @bodies[support]
  not under.is_standing()
    or under.pose.angle.abs() > slipping_slope
    or body.pose.angle.abs() > toppling_lean
}

fn Tower.turn(edit self, i: Int) {
  under = if @bodies[i].joint.support is some(support) {
    @bodies[support].pose
  } else {
    Pose(Vector {})
  }

  edit body = @bodies[i]
  body.lean += body.spin * tick
  angle = if body.kind().hangs() { body.lean } else { under.angle + body.lean }
  body.pose = Pose.pinned(body.joint.pin, under.to_scene(body.joint.seat), angle)
}

// Whether a piece is in the air, or will be on the next tick.
pub fn Tower.is_falling(self) -> Bool {
  claim result or @is_all_at_rest()

  @bodies.any(body => body.footing is :tumbling(_) or (body.is_standing() and @loses_footing(body)))
}

// Each piece has either reached the table, or hangs, or is on something that's standing too.
pub spec fn Tower.is_all_at_rest(self) -> Bool {
  every body in @bodies {
    body.footing is :fallen or (body.footing is :standing and @has_a_firm_footing(body))
  }
}

spec fn Tower.has_a_firm_footing(self, body: Body) -> Bool {
  if body.piece.kind is :mobile | :pan { return true }
  support = body.joint.support else return true
  under = @bodies.get(support) else return false
  under.footing is :standing
    and not (under.pose.angle.abs() > slipping_slope or body.pose.angle.abs() > toppling_lean)
}

pub fn Tower.is_still(self) -> Bool { @bodies.all(body => body.spin.abs() < still_spin) }
