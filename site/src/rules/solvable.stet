// The proof that every picture can be solved by a slightly shaky hand. The compiler plays each try
// by the game's own rules as it works out these constants, and the claim is about what it found.
// The page doesn't import this file.
import ./album { pictures }
import ./build { is_allowed, replaced }
import ./picture { Picture }
import ./pieces { Piece, notch }
import ./run { Pace, play }

// Each picture has a constant of its own, since the compiler limits the work that one may take.
const solved_1: Bool = forgives_a_shaky_hand(pictures[0])
const solved_2: Bool = forgives_a_shaky_hand(pictures[1])
const solved_3: Bool = forgives_a_shaky_hand(pictures[2])
const solved_4: Bool = forgives_a_shaky_hand(pictures[3])
const solved_5: Bool = forgives_a_shaky_hand(pictures[4])
const solved_6: Bool = forgives_a_shaky_hand(pictures[5])
const solved_7: Bool = forgives_a_shaky_hand(pictures[6])
const solved_8: Bool = forgives_a_shaky_hand(pictures[7])
const solved_9: Bool = forgives_a_shaky_hand(pictures[8])
const solved_10: Bool = forgives_a_shaky_hand(pictures[9])
const solved_11: Bool = forgives_a_shaky_hand(pictures[10])
const solved_12: Bool = forgives_a_shaky_hand(pictures[11])
const solved_13: Bool = forgives_a_shaky_hand(pictures[12])
const solved_14: Bool = forgives_a_shaky_hand(pictures[13])

const solved: List<Bool> = [
  solved_1,
  solved_2,
  solved_3,
  solved_4,
  solved_5,
  solved_6,
  solved_7,
  solved_8,
  solved_9,
  solved_10,
  solved_11,
  solved_12,
  solved_13,
  solved_14,
]

const unsolved_count: Int = pictures.size - solved.count(is_solved => is_solved)

claim unsolved_count == 0

fn forgives_a_shaky_hand(picture: Picture) -> Bool {
  paces: [Pace; 3] = [3, 10, 20]
  paces.all(pace => wins(picture.solution, picture, pace))
    and slips(picture.solution).all(stack => wins(stack, picture, 10))
}

fn wins(stack: [Piece], picture: Picture, pace: Pace) -> Bool {
  is_allowed(stack, picture) and picture.is_matched_by(play(stack, pace))
}

// Every way of putting one piece a notch to the left or the right of where it should be.
fn slips(solution: [Piece]) -> List<List<Piece>> {
  var stacks = List<List<Piece>>()
  for i, piece in solution {
    if piece.kind.is_fixture() { continue }
    for slip in [-notch, notch] {
      stacks.push(replaced(solution, i, Piece { ..piece, x: piece.x + slip }).stack)
    }
  }

  stacks
}
