// The ways that a slightly shaky hand might play a picture's solution. The page doesn't import
// this.
import ./bench { Adjustment, Bench }
import ./build { is_allowed, replaced, slid }
import ./picture { Picture }
import ./pieces { Piece, notch }
import ./run { Pace, play }

pub data Attempt { picture: Picture, stack: List<Piece>, pace: Pace }

pub fn Attempt.wins(self) -> Bool {
  is_allowed(@stack, @picture) and @picture.is_matched_by(play(@stack, @pace))
}

// The solution itself, at every pace that the slider has.
pub fn exact(picture: Picture) -> List<Attempt> {
  List.filled_by(20, i => Attempt { picture, stack: picture.solution, pace: i + 1 })
}

// Every way of putting one piece a notch to the left or the right of where it should be.
pub fn slipped(picture: Picture, pace: Pace) -> List<Attempt> {
  var attempts = List<Attempt>()
  for i, piece in picture.solution {
    if piece.kind.is_fixture() { continue }
    for slip in [-notch, notch] {
      moved = replaced(picture.solution, i, Piece { ..piece, x: piece.x + slip })
      attempts.push(Attempt { picture, stack: moved.stack, pace })
    }
  }

  attempts
}

// Every tower that one press of Nudge makes of the solution. Unlike one that has slipped, a nudged
// piece can climb onto a neighbor that was put down after it.
pub fn nudged(picture: Picture, pace: Pace) -> List<Attempt> {
  var attempts = List<Attempt>()
  for i, piece in picture.solution {
    if piece.kind.is_fixture() { continue }
    for way in [Adjustment.left, :right] {
      attempts.push(Attempt { picture, stack: adjusted(picture, i, way) else continue, pace })
    }
  }

  attempts
}

// What a player has after building the solution, picking a piece and pressing a button. It's none
// if that press is refused.
pub fn adjusted(picture: Picture, at: Int, adjustment: Adjustment) -> List<Piece>? {
  claim if result is some(stack)
      and adjustment is :left | :right
      and is_allowed(picture.solution, picture) {
    is_allowed(stack, picture)
      and stack == slid(picture.solution, at, if adjustment == :left { -4 } else { 4 }).stack
  }

  var bench = Bench(picture, picture.solution)
  prove if is_allowed(picture.solution, picture) { identical(bench.stack, picture.solution) }
  bench.select(at)
  if bench.adjust(adjustment) { bench.stack } else { none }
}
