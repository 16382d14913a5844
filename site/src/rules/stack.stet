// A stack is a list of pieces in the order that they're put down. Each comes straight down until it
// meets something, so no list can describe a piece that floats or is inside another.
import ./pieces { Piece, overlap }

// Where a piece is while the stack is held upright. `support` is the piece that it stands on, and
// is none if it stands on the table or hangs.
pub data Spot { piece: Piece, base: Int, support: Int? = none }

pub fn Spot.top(self) -> Int { @base + @piece.kind.height }
pub fn Spot.middle(self) -> Int { @base + @piece.kind.height / 2 }

pub fn settle(stack: [Piece]) -> List<Spot> {
  claim result.size == stack.size
  claim every i in 0..stack.size { result[i].piece == stack[i] }
  claim every i in 0..stack.size {
    every j in 0..i { are_apart(result[j], result[i]) }
  }

  claim every i in 0..stack.size { is_held_up(result[i], result[..i]) }

  var spots = List<Spot>()
  for piece in stack { spots.push(land(piece, spots)) }
  spots
}

// Each piece rests on something, and is above all that was put down under it. That fixes its
// height.
pub spec fn is_settled(spots: [Spot]) -> Bool {
  opaque

  every i in 0..spots.size {
    is_held_up(spots[i], spots[..i]) and every j in 0..i { are_apart(spots[j], spots[i]) }
  }
}

spec fn are_apart(lower: Spot, upper: Spot) -> Bool {
  lower.piece.right() <= upper.piece.left()
    or upper.piece.right() <= lower.piece.left()
    or lower.top() <= upper.base
    or lower.piece.kind == :mobile
    or upper.piece.kind == :mobile
}

spec fn is_held_up(spot: Spot, earlier: [Spot]) -> Bool {
  at = spot.support else return spot.base == spot.piece.hung_at
  0 <= at < earlier.size
    and earlier[at].top() == spot.base
    and overlap(earlier[at].piece, spot.piece) > 0
}

// Of several supports that are equally high, a piece balances on the one nearest to its middle.
fn land(piece: Piece, earlier: [Spot]) -> Spot {
  var spot = Spot { piece, base: piece.hung_at }
  var nearest = 0
  for at, other in earlier {
    if overlap(other.piece, piece) <= 0 { continue }
    distance = (other.piece.x - piece.x).abs()
    if other.top() > spot.base or (other.top() == spot.base and distance < nearest) {
      spot = Spot { piece, base: other.top(), support: at }
      nearest = distance
    }
  }

  spot
}

// A stack, and the position in it of the piece that was just put down.
pub data Placed { stack: List<Piece>, at: Int }

// Slips a piece into a stack at a height. It lands on what's lower, and lifts what's higher. To
// move a piece that's already there, pass its position as `replacing`.
pub fn put(stack: [Piece], piece: Piece, height: Int, replacing: Int? = none) -> Placed {
  var lower = List<Piece>(), higher = List<Piece>()
  for at, spot in settle(stack) {
    if at == replacing { continue }
    if stays_below(spot, height) { lower.push(spot.piece) } else { higher.push(spot.piece) }
  }

  Placed { at: lower.size, stack: lower + [piece] + higher }
}

// A pan is the only fixture that anything can go under.
fn stays_below(spot: Spot, height: Int) -> Bool {
  spot.middle() < height or (spot.piece.kind.is_fixture() and spot.piece.kind != :pan)
}
