// The ways that a slightly shaky hand might play a picture's solution. The page doesn't import
// this.
import ./build { is_allowed, replaced }
import ./picture { Picture }
import ./pieces { Piece, notch }
import ./run { Pace, play }

pub data Attempt { picture: Picture, stack: List<Piece>, pace: Pace }

pub fn Attempt.wins(self) -> Bool {
  is_allowed(@stack, @picture) and @picture.is_matched_by(play(@stack, @pace))
}

// The solution itself, at every pace that the slider has.
pub fn exact(picture: Picture) -> List<Attempt> {
  List.filled_by(20, i => Attempt { picture, stack: picture.solution, pace: i + 1 })
}

// Every way of putting one piece a notch to the left or the right of where it should be.
pub fn slipped(picture: Picture, pace: Pace) -> List<Attempt> {
  var attempts = List<Attempt>()
  for i, piece in picture.solution {
    if piece.kind.is_fixture() { continue }
    for slip in [-notch, notch] {
      moved = replaced(picture.solution, i, Piece { ..piece, x: piece.x + slip })
      attempts.push(Attempt { picture, stack: moved.stack, pace })
    }
  }

  attempts
}
