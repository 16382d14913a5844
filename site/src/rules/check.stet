// Whether a design makes as fair a puzzle as ours. That takes up to a few hundred tries, so it goes
// a try at a time.
import ./build { is_allowed, replaced }
import ./design { Design }
import ./pieces { Piece, notch }
import ./run { Pace, play }
import ./stack { settle }

// Why a design is refused. `slip` is how far to the right the piece at `at` was moved.
pub type Flaw =
  | unbuildable
  | cup_fell
  | too_few_changed(count: Int)
  | needs_no_lean
  | loses_at(pace: Pace)
  | too_touchy(at: Int, slip: Int, pace: Pace)

// Straightened and slipped towers are played at both ends of the slider, and where it starts.
const sample_paces: List<Pace> = [1, 10, 20]

// The tries are numbered: the straightened tower's, then one for each pace, and then the slips.
const first_steady = 3
const first_slip = 23
const slips_per_piece = 6

// The first `done` tries have gone as they should.
pub type Check { design: Design, pub readonly done: Int = 0 }

// Only a check that has been through every try makes one of these.
pub type Approved { pub readonly design: Design }

pub type Outcome = unfinished(Check) | refused(Flaw) | passed(Approved)

pub fn begin(design: Design) -> Outcome {
  if not design.is_buildable() { return :refused(:unbuildable) }
  changed = design.changed_count()
  if changed < 2 { :refused(:too_few_changed(changed)) } else { :unfinished(Check { design }) }
}

pub fn Check.total(self) -> Int { first_slip + slips_per_piece * @design.solution.size }

// Plays one more try.
pub fn Check.advanced(self) -> Outcome {
  if flaw_in_try(@design, @done) is some(flaw) { return :refused(flaw) }
  if @done + 1 == @total() { return :passed(Approved { design: @design }) }
  :unfinished(Check { design: @design, done: @done + 1 })
}

fn flaw_in_try(design: Design, number: Int) -> Flaw? {
  if number < first_steady {
    is_won = wins(design, straightened(design.solution), sample_paces[number])
    return if is_won == true { :needs_no_lean } else { none }
  }

  if number < first_slip {
    pace = number - first_steady + 1
    return if wins(design, design.solution, pace) == true { none } else { :loses_at(pace) }
  }

  (at, way) = ((number - first_slip) / slips_per_piece, (number - first_slip) % slips_per_piece)
  (slip, pace) = (if way < 3 { -notch } else { notch }, sample_paces[way % 3])
  piece = design.solution[at]
  slipped = replaced(design.solution, at, Piece { ..piece, x: piece.x + slip }).stack
  if wins(design, slipped, pace) == false { :too_touchy(at, slip, pace) } else { none }
}

// This is none for a tower that the table's edge or the ceiling wouldn't allow.
fn wins(design: Design, stack: [Piece], pace: Pace) -> Bool? {
  picture = design.picture()
  if is_allowed(stack, picture) { picture.is_matched_by(play(stack, pace)) } else { none }
}

// Each piece, in order, goes to the middle of the one that it stood on.
fn straightened(stack: [Piece]) -> List<Piece> {
  var straight = List<Piece>()
  for spot in settle(stack) {
    x = if spot.support is some(under) { straight[under].x } else { spot.piece.x }
    straight.push(Piece { ..spot.piece, x })
  }

  straight
}
