// Towers that a player might build on the way to a solution, for tests to share.
import random
import ./build { is_allowed, snapped }
import ./picture { Picture }
import ./pieces { Piece, notch }
import ./stack { put }

// A hundred towers that a page allows. They're the same ones each time.
pub fn jumbles(picture: Picture) -> List<List<Piece>> {
  var rng = random.new(1), found = List<List<Piece>>()
  while found.size < 100 {
    stack = if rng.below(2) == 0 { near_miss(picture, edit rng) } else { heap(picture, edit rng) }
    if is_allowed(stack, picture) { found.push(stack) }
  }

  found
}

fn near_miss(picture: Picture, edit rng: random.Rng) -> List<Piece> {
  var stack = copy picture.solution
  for edit piece in stack {
    if not piece.kind.is_fixture() { piece.x += notch * (rng.below(9) - 4) }
  }

  stack
}

// Most pieces are put down near an earlier one, so that they stand and lean on each other.
fn heap(picture: Picture, edit rng: random.Rng) -> List<Piece> {
  var stack = picture.fixtures()
  var kit = picture.solution.filter(piece => not piece.kind.is_fixture())
  rng.shuffle(edit kit)
  for piece in kit[..min(kit.size, 12)] {
    is_apart = stack.is_empty() or rng.below(5) == 0
    near = if is_apart { rng.below(601) - 300 } else { stack[rng.below(stack.size)].x }
    x = snapped(F64(near + rng.below(121) - 60), piece.kind, picture)
    is_turned = piece.kind.can_turn() and rng.below(2) == 0
    placed = put(stack, Piece { ..piece, x, is_turned }, picture.ceiling)
    if is_allowed(placed.stack, picture) { stack = placed.stack }
  }

  stack
}
