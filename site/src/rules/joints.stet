// Works out how each piece of a stack is joined to the one that holds it up.
import ./body { Joint }
import ./pieces { Kind, mobile_arm, overlap }
import ./stack { Spot }
import ./vector { xy }

// These are for a piece that has the whole top of a cork under it.
table grip_and_spring(kind: Kind) -> (F64, F64) {
  :cup    => (1250.0, 1500.0)
  :ruler  => (500.0, 17000.0)
  :spoon  => (350.0, 1500.0)
  :sponge => (2000.0, 9000.0)
  :teapot => (1500.0, 4000.0)
  else    => (6000.0, 90000.0)
}

const mobile_spring = 12000.0

pub fn joint_for(spot: Spot, earlier: [Spot]) -> Joint {
  claim if result.support is some(under) { 0 <= under < earlier.size }

  foot = xy(F64(spot.piece.x), F64(spot.base))
  if spot.piece.kind.hangs() { return hanging(spot, earlier) }
  support = spot.support else return Joint { seat: foot, is_rigid: true }
  if spot.piece.kind.is_fixture() { return Joint { seat: foot, is_rigid: true } }
  resting(spot, earlier[support], support)
}

// A piece rocks on the middle of the stretch where it touches its support.
fn resting(spot: Spot, under: Spot, support: Int) -> Joint {
  touching = F64(overlap(spot.piece, under.piece))
  middle = F64(max(spot.piece.left(), under.piece.left())) + touching / 2.0
  (grip, spring) = grip_and_spring(spot.piece.kind)
  Joint {
    support,
    pin: xy(middle - F64(spot.piece.x), 0),
    seat: xy(middle - F64(under.piece.x), F64(under.piece.kind.height)),
    grip: grip * firmness(touching),
    spring: spring * firmness(touching),
  }
}

// A wide footing is much steadier than a cork, and a toehold is somewhat worse.
fn firmness(touching: F64) -> F64 {
  corks = touching / F64(Kind.cork.width)
  if corks > 1.0 { corks * corks } else { 0.6 + 0.4 * corks }
}

// A piece hangs from the end of the mobile that's over it, or else from the ceiling.
fn hanging(spot: Spot, earlier: [Spot]) -> Joint {
  spring = if spot.piece.kind == :mobile { mobile_spring } else { 0.0 }
  support = earlier.find_last_where(other => {
    other.piece.kind == :mobile and (other.piece.x - spot.piece.x).abs() == mobile_arm
  })
    else return Joint {
      seat: xy(F64(spot.piece.x), F64(spot.base)),
      is_rigid: spot.piece.kind == :pan,
      spring,
    }

  bar = earlier[support]
  Joint {
    support,
    pin: xy(0, F64(bar.base - spot.base)),
    seat: xy(F64(spot.piece.x - bar.piece.x), 0),
    spring,
  }
}
