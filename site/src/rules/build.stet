// What a player may build for a picture.
import ./picture { Picture }
import ./pieces { Kind, Piece, notch, overlap }
import ./stack { Placed, Spot, put, settle }

// Something that can be taken from the tray.
pub type Supply = piece(Kind) | soda

pub fn Supply.label(self) -> Str {
  match self {
    :piece(kind) => kind.label
    :soda => "baking soda"
  }
}

fn Supply.count_in(self, stack: [Piece]) -> Int {
  match self {
    :piece(kind) => stack.count(piece => piece.kind == kind)
    :soda => stack.count(piece => piece.has_soda)
  }
}

pub fn supplies(picture: Picture) -> List<Supply> {
  every_supply =
    Kind.all.filter(kind => not kind.is_fixture()).map(kind => Supply.piece(kind)) + [Supply.soda]
  every_supply.filter(supply => supply.count_in(picture.solution) > 0)
}

pub fn left_over(supply: Supply, picture: Picture, stack: [Piece]) -> Int {
  supply.count_in(picture.solution) - supply.count_in(stack)
}

pub fn is_allowed(stack: [Piece], picture: Picture) -> Bool {
  claim if result {
    every kind: Kind {
      stack.count(piece => piece.kind == kind)
        <= picture.solution.count(piece => piece.kind == kind)
    }
  }

  claim if result {
    stack.count(piece => piece.has_soda) <= picture.solution.count(piece => piece.has_soda)
  }

  // Only the picture's own fixtures can hang in the air, and only a vessel can have soda.
  claim if result {
    every piece in stack {
      if piece.kind.is_fixture() {
        picture.solution.has(piece)
      } else {
        piece.hung_at == 0 and (piece.kind.is_vessel() or not piece.has_soda)
      }
    }
  }

  stack.all(piece => is_sensible(piece, picture))
    and Kind.all.all(kind => left_over(:piece(kind), picture, stack) >= 0)
    and left_over(:soda, picture, stack) >= 0
    and fits(settle(stack), picture)
}

pub proof fn a_larger_table_allows_as_much(stack: [Piece], smaller: Picture, larger: Picture) {
  require smaller.solution == larger.solution and 0 <= smaller.ceiling <= larger.ceiling

  claim if is_allowed(stack, smaller) { is_allowed(stack, larger) }
}

fn is_sensible(piece: Piece, picture: Picture) -> Bool {
  if piece.kind.is_fixture() { return picture.solution.has(piece) }
  furthest = furthest_x(piece.kind, picture)
  -furthest <= piece.x <= furthest
    and piece.hung_at == 0
    and (piece.kind.is_vessel() or not piece.has_soda)
}

// Nothing may be too high, or push a fixture out of its place.
fn fits(spots: [Spot], picture: Picture) -> Bool {
  spots.all(spot => spot.top() <= picture.ceiling) and settle(picture.fixtures()).all(fixture => {
    spots.any(spot => spot.piece == fixture.piece and spot.base == fixture.base)
  })
}

fn furthest_x(kind: Kind, picture: Picture) -> Int {
  (picture.reach() - kind.width / 2) / notch * notch
}

// The place on the grid that's nearest to `x` and keeps the piece over the table.
pub fn snapped(x: F64, kind: Kind, picture: Picture) -> Int {
  notches = furthest_x(kind, picture) / notch
  notch * (x / notch).round().to_int_clamped(-notches, notches)
}

// Moves a piece sideways, keeping it at its height for as long as there's something under it.
pub fn slid(stack: [Piece], at: Int, distance: Int) -> Placed {
  spot = settle(stack)[at]
  put(stack, Piece { ..spot.piece, x: spot.piece.x + distance }, spot.top(), replacing: at)
}

// Moves a piece above the next one over it, if `is_up`, or else below the next one under it.
pub fn restacked(stack: [Piece], at: Int, is_up: Bool) -> Placed? {
  spots = settle(stack)
  middle = spots[at].middle()
  others = spots.filter(spot => overlap(spot.piece, stack[at]) > 0).map(spot => spot.middle())
  height = if is_up {
    try others.filter(other => other > middle).min() + 1
  } else {
    try others.filter(other => other < middle).max()
  }

  put(stack, stack[at], height, replacing: at)
}

// Puts a new piece on the nearest clear stretch of table, or failing that, on top of something.
pub fn added(stack: [Piece], kind: Kind, picture: Picture) -> Placed? {
  furthest = furthest_x(kind, picture)
  var choices = List<Placed>()
  for x in -furthest..=furthest by notch {
    for height in [kind.height, picture.ceiling] {
      choice = put(stack, Piece { kind, x }, height)
      if lifts_nothing(choice) and is_allowed(choice.stack, picture) { choices.push(choice) }
    }
  }

  choices.min_by(choice => (settle(choice.stack)[choice.at].base, choice.stack[choice.at].x.abs()))
}

fn lifts_nothing(placed: Placed) -> Bool {
  settle(placed.stack).all(spot => spot.support != placed.at)
}

pub fn without(stack: [Piece], at: Int) -> List<Piece> { stack[..at] + stack[at + 1..] }

pub fn replaced(stack: [Piece], at: Int, piece: Piece) -> Placed {
  Placed { stack: stack[..at] + [piece] + stack[at + 1..], at }
}
