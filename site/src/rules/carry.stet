// Something that's being dragged. The bench doesn't change until it's let go, so a drag that's
// interrupted can simply be forgotten.
import ./bench { Bench }
import ./body { Body }
import ./build { Supply, is_allowed }
import ./pieces { Piece }
import ./run { Run }
import ./stack { Placed, Spot, put, settle }
import ./vector { Vector, xy }

// A press this near to a piece picks it up, so that a finger can catch a ruler.
const grab_margin = 14.0

// The part of a teapot's spout that's beyond that margin lies about this circle.
const spout_middle = Vector { x: 60.0, y: 36.0 }
const spout_radius = 8.0

// Soda goes into a vessel whose middle is this near.
const soda_reach = 75.0

// `from` is where a piece is in the stack, and is none for one from the tray.
pub type Cargo = piece(Piece, from: Int?) | soda

// `offset` goes from the pointer to the middle of the cargo.
pub data Carry { cargo: Cargo, pointer: Vector, offset: Vector = Vector {} }

pub fn from_tray(supply: Supply, pointer: Vector) -> Carry {
  match supply {
    :piece(kind) => Carry { cargo: :piece(Piece { kind, x: 0 }, none), pointer }
    :soda => Carry { cargo: :soda, pointer }
  }
}

// The tower is held upright during a drag, so the offset is to where the piece would then be.
pub fn from_tower(stack: [Piece], at: Int, pointer: Vector) -> Carry {
  Carry { cargo: :piece(stack[at], at), pointer, offset: middle_of(settle(stack)[at]) - pointer }
}

fn middle_of(spot: Spot) -> Vector { xy(F64(spot.piece.x), F64(spot.middle())) }

// The movable piece that's drawn at a point of the scene.
pub fn piece_at(run: Run, point: Vector) -> Int? {
  var found: Int? = none, nearest = grab_margin
  for i, body in run.tower.bodies {
    distance = distance_from(body, point)
    if distance < nearest and not body.kind().is_fixture() {
      found = i
      nearest = distance
    }
  }

  found
}

// This is negative inside a piece's box. A spout sticks out of that, and gives way to a neighbor.
fn distance_from(body: Body, point: Vector) -> F64 {
  local = body.pose.to_piece(point)
  from_box = max(local.x.abs() - body.half_width(), max(-local.y, local.y - body.height()))
  if body.kind() != :teapot { return from_box }
  from_spout = (xy(local.x * body.piece.facing(), local.y) - spout_middle).length() - spout_radius
  min(from_box, max(from_spout, 0.0))
}

pub fn Carry.middle(self) -> Vector { @pointer + @offset }

// Where the cargo would go if it were let go now, or none if it can't go there.
pub fn Carry.landing(self, bench: Bench) -> Placed? {
  placed = match @cargo {
    :piece(piece, from) => {
      moved = Piece { ..piece, x: build.snapped(@middle().x, piece.kind, bench.picture) }

      // A piece that's level with its neighbor climbs onto it, and has to be lower to go under it.
      height = @middle().y.to_int_clamped(-1000, 1000) + piece.kind.height / 4
      put(bench.stack, moved, height, replacing: from)
    }
    :soda => try sprinkled(bench.stack, @middle())
  }

  if is_allowed(placed.stack, bench.picture) { placed } else { none }
}

fn sprinkled(stack: [Piece], point: Vector) -> Placed? {
  distances = settle(stack).map(spot => (middle_of(spot) - point).length())
  near = List
    .filled_by(stack.size, i => i)
    .filter(i => stack[i].kind.is_vessel() and distances[i] < soda_reach)
  at = try near.min_by(i => distances[i].to_int_clamped())
  build.replaced(stack, at, Piece { ..stack[at], has_soda: true })
}

pub fn Carry.origin(self) -> Int? {
  if @cargo is :piece(_, from) { from } else { none }
}
