// Whether a design makes as fair a puzzle as ours. That takes up to a few hundred tries, so it goes
// a try at a time.
import math { pi }
import ./build { is_allowed, replaced, slid }
import ./design { Design }
import ./pieces { Piece, notch }
import ./run { Pace, Run, play }
import ./stack { settle }

// Why a design is refused. `slip` is how far to the right the piece at `at` was moved.
pub type Flaw =
  | unbuildable
  | cup_fell
  | too_few_changed(count: Int)
  | needs_no_lean
  | barely_tilts
  | loses_at(pace: Pace)
  | too_touchy(at: Int, slip: Int, pace: Pace)

// Straightened and slipped towers are played at both ends of the slider, and where it starts.
const sample_paces: List<Pace> = [1, 10, 20]

// Three degrees, in radians.
const least_tilt = 3.0 * pi / 180.0

// The piece at `at` is put `distance` to the right of its place, and the lemon squeezed at `pace`.
data Shake { at: Int, distance: Int, pace: Pace }

// One squeeze of the check.
type Try = straight(Pace) | tilt | steady(Pace) | slip(Shake) | nudge(Shake)

// Every try, in the order that they're played. A refusal names the first that goes wrong.
fn tries(design: Design) -> List<Try> {
  shakes = shakes_of(design.solution)
  var listed = List<Try>()
  for pace in sample_paces { listed.push(:straight(pace)) }
  listed.push(:tilt)
  for pace in 1..=20 { listed.push(:steady(pace)) }
  for shake in shakes { listed.push(:slip(shake)) }
  for shake in shakes { listed.push(:nudge(shake)) }
  listed
}

// Each piece in turn goes a notch to the left and then to the right, at each of the sample paces.
fn shakes_of(stack: [Piece]) -> List<Shake> {
  var shakes = List<Shake>()
  for at in 0..stack.size {
    for distance in [-notch, notch] {
      for pace in sample_paces { shakes.push(Shake { at, distance, pace }) }
    }
  }

  shakes
}

fn flaw_in_try(design: Design, this_try: Try) -> Flaw? {
  solution = design.solution
  match this_try {
    :straight(pace) if wins(design, straightened(solution), pace) == true => :needs_no_lean
    :tilt if not tilts(solution) => :barely_tilts
    :steady(pace) if wins(design, solution, pace) != true => :loses_at(pace)
    :slip(Shake { at, distance, pace })
      if wins(design, moved(solution, at, distance), pace) == false =>
        :too_touchy(at, distance, pace)
    :nudge(Shake { at, distance, pace })
      if wins(design, slid(solution, at, distance).stack, pace) == false =>
        :too_touchy(at, distance, pace)
    else => none
  }
}

// The first `done` tries have gone as they should.
pub type Check { design: Design, pub readonly total: Int, pub readonly done: Int = 0 }
  claim @design.is_buildable() and @design.changed_count() >= 2
  claim tries(@design) returns _ and 0 <= @done < @total == tries(@design).size
  claim every i in 0..@done { went_well(@design, tries(@design)[i]) }

// Only a check that has been through every try makes one of these.
pub type Approved { pub readonly design: Design }
  claim @design.is_buildable() and @design.changed_count() >= 2
  claim needs_a_lean(@design) and tilts(@design.solution)
  claim every pace in 1..=20 { wins(@design, @design.solution, pace) == true }
  claim every at in 0..@design.solution.size {
    forgives(@design, moved(@design.solution, at, -4))
      and forgives(@design, moved(@design.solution, at, 4))
  }
  claim every at in 0..@design.solution.size {
    forgives(@design, slid(@design.solution, at, -4).stack)
      and forgives(@design, slid(@design.solution, at, 4).stack)
  }

// What the check found on the blank page's table is true on the one that the picture is played on.
pub proof fn holds_on_its_own_table(approved: Approved, title: Str, stack: [Piece], pace: Pace) {
  require pace > 0

  spec design = approved.design
  claim if design.picture(title: title) returns picture {
    is_allowed(design.solution, picture)
  } by {
    prove wins(design, design.solution, 1) == true
    prove is_allowed(design.solution, design.picture_as_built())
  }

  claim if design.picture(title: title) returns picture
      and wins(design, stack, pace) returns found {
    if is_allowed(stack, picture) { found == picture.is_matched_by(play(stack, pace)) }
  } by {
    if design.picture(title: title) returns picture and wins(design, stack, pace) returns _ {
      build.a_larger_table_allows_as_much(stack, picture, design.picture_as_built())
    }
  }
}

// So a piece that's slid a notch, wherever that table has room for it, still wins there.
pub proof fn wins_when_slid(approved: Approved, title: Str, at: Int, slip: Int, pace: Pace) {
  require 0 <= at < approved.design.solution.size and slip is -4 | 4 and pace is 1 | 10 | 20

  spec design = approved.design
  spec stack = slid(design.solution, at, slip).stack
  claim if design.picture(title: title) returns picture and is_allowed(stack, picture) {
    picture.is_matched_by(play(stack, pace))
  } by {
    holds_on_its_own_table(approved, title, stack, pace)
  }
}

spec fn needs_a_lean(design: Design) -> Bool {
  stack = straightened(design.solution)
  wins(design, stack, 1) != true
    and wins(design, stack, 10) != true
    and wins(design, stack, 20) != true
}

spec fn forgives(design: Design, stack: [Piece]) -> Bool {
  holds_up(design, stack, 1) and holds_up(design, stack, 10) and holds_up(design, stack, 20)
}

spec fn holds_up(design: Design, stack: [Piece], pace: Pace) -> Bool {
  wins(design, stack, pace) returns _ and wins(design, stack, pace) != false
}

pub type Outcome = unfinished(Check) | refused(Flaw) | passed(Approved)

pub fn begin(design: Design) -> Outcome {
  if not design.is_buildable() { return :refused(:unbuildable) }
  changed = design.changed_count()
  if changed < 2 { return :refused(:too_few_changed(changed)) }
  :unfinished(Check { design, total: tries(design).size })
}

// Plays one more try.
pub fn Check.advanced(self) -> Outcome {
  claim if result is :passed(approved) { approved.design == @design }
  claim if result is :unfinished(next) { next.design == @design and next.done == @done + 1 }

  if flaw_in_try(@design, tries(@design)[@done]) is some(flaw) { return :refused(flaw) }
  if @done + 1 < @total { return :unfinished(Check { ..self, done: @done + 1 }) }

  proof the_tries_leave_nothing_out(@design)
  :passed(Approved { design: @design })
}

spec fn went_well(design: Design, played: Try) -> Bool {
  flaw_in_try(design, played) returns _ and flaw_in_try(design, played) is none
}

proof fn the_tries_leave_nothing_out(design: Design) {
  require tries(design) returns _ and every played in tries(design) { went_well(design, played) }

  claim needs_a_lean(design) and tilts(design.solution)
  claim every pace in 1..=20 { wins(design, design.solution, pace) == true }

  claim every at in 0..design.solution.size {
    forgives(design, moved(design.solution, at, -4))
      and forgives(design, moved(design.solution, at, 4))
  }

  claim every at in 0..design.solution.size {
    forgives(design, slid(design.solution, at, -4).stack)
      and forgives(design, slid(design.solution, at, 4).stack)
  }
}

// This is none for a tower that the blank page's edge or ceiling wouldn't allow. A smaller table
// would skip more towers, and so pass designs that this one refuses.
fn wins(design: Design, stack: [Piece], pace: Pace) -> Bool? {
  picture = design.picture_as_built()
  if is_allowed(stack, picture) { picture.is_matched_by(play(stack, pace)) } else { none }
}

// Whether any piece ever tilts enough, from the first drop at pace 10. The sway before that, as the
// tower finds its balance, pours nothing.
fn tilts(stack: [Piece]) -> Bool {
  var run = Run(stack)
  while not run.is_over() {
    run.step(10)
    if run.tower.bodies.any(body => body.pose.angle.abs() >= least_tilt) { return true }
  }

  false
}

fn moved(stack: [Piece], at: Int, slip: Int) -> List<Piece> {
  claim result.size == stack.size
  claim every i in 0..stack.size {
    result[i] == (if i == at { Piece { ..stack[i], x: stack[i].x + slip } } else { stack[i] })
  }

  replaced(stack, at, Piece { ..stack[at], x: stack[at].x + slip }).stack
}

// Each piece, in order, goes to the middle of the one that it stood on.
fn straightened(stack: [Piece]) -> List<Piece> {
  var straight = List<Piece>()
  for spot in settle(stack) {
    x = if spot.support is some(under) { straight[under].x } else { spot.piece.x }
    straight.push(Piece { ..spot.piece, x })
  }

  straight
}
