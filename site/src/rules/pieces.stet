// The things in the kitchen that a tower is made of.
import json { Json }

// Sizes are in the scene's units, and weights are in drops. A mobile's bar has no width here
// because it hangs behind everything, and only its pans take up room.
pub table Kind | label: Str    | width: Int | height: Int | weight: F64 {
  cup          | "cup"         | 64         | 60          | 15.0
  cork         | "cork"        | 24         | 48          | 4.0
  ruler        | "ruler"       | 224        | 8           | 16.0
  spoon        | "spoon"       | 136        | 12          | 8.0
  sponge       | "sponge"      | 72         | 28          | 4.0
  teapot       | "teapot"      | 80         | 64          | 30.0
  book         | "cookbook"    | 144        | 32          | 200.0
  jar          | "jam jar"     | 56         | 72          | 200.0
  mobile       | "mobile"      | 0          | 0           | 10.0
  pan          | "hanging pan" | 104        | 8           | 25.0
}

// Pieces are put down on a grid of this size.
pub const notch = 4

// A pan hangs this far from the middle of its mobile.
pub const mobile_arm = 104

pub fn Kind.is_fixture(self) -> Bool { self is :book | :jar | :mobile | :pan }
pub fn Kind.hangs(self) -> Bool { self is :mobile | :pan }
pub fn Kind.is_vessel(self) -> Bool { self is :cup | :spoon | :teapot }
pub fn Kind.can_turn(self) -> Bool { self is :spoon | :teapot }

// `x` is the piece's middle, measured from the middle of the table. A spoon or a teapot pours to
// the right unless it's turned. `hung_at` is the height of a piece that hangs.
pub data Piece {
  kind: Kind,
  x: Int,
  is_turned: Bool = false,
  has_soda: Bool = false,
  hung_at: Int = 0,
}

pub Piece is Json

pub fn Piece.left(self) -> Int { @x - @kind.width / 2 }
pub fn Piece.right(self) -> Int { @x + @kind.width / 2 }

pub fn Piece.facing(self) -> F64 {
  if @is_turned { -1.0 } else { 1.0 }
}

// How much of one piece is over the other. It's zero or less if they're side by side.
pub fn overlap(a: Piece, b: Piece) -> Int { min(a.right(), b.right()) - max(a.left(), b.left()) }
