// Finds out whether a design is a fair puzzle, as fairness.stet defines that. It takes up to a few
// hundred tries, so it goes a try at a time.
import ./design { Design }
import ./fairness { after_nudge, after_slip, ending, forgives, needs_a_lean, straightened, tilts }
import ./pieces { Piece, notch }
import ./run { Pace }

// Why a design is refused. `distance` is how far to the right the piece at `at` was moved.
pub type Flaw =
  | unbuildable
  | cup_fell
  | too_few_changed(count: Int)
  | needs_no_lean
  | barely_tilts
  | loses_at(pace: Pace)
  | too_touchy(at: Int, distance: Int, pace: Pace)

// A tower that's been altered is played at both ends of the slider, and where it starts.
const sample_paces: List<Pace> = [1, 10, 20]

// The piece at `at` is put `distance` to the right of its place, and the lemon squeezed at `pace`.
data Shake { at: Int, distance: Int, pace: Pace }

// One squeeze of the check.
type Try = straight(Pace) | tilt | steady(Pace) | slip(Shake) | nudge(Shake)

// Every try, in the order that they're played. A refusal names the first that goes wrong.
fn tries(design: Design) -> List<Try> {
  claim every wanted: Try {
    if is_due(wanted, design) { result.has(wanted) }
  }

  shakes = shakes_of(design.solution)
  var listed = List<Try>()
  for pace in sample_paces { listed.push(:straight(pace)) }
  listed.push(:tilt)
  for pace in 1..=20 { listed.push(:steady(pace)) }
  for shake in shakes { listed.push(:slip(shake)) }
  for shake in shakes { listed.push(:nudge(shake)) }
  listed
}

// Each piece in turn goes a notch to the left and then to the right, at each of the sample paces.
fn shakes_of(stack: [Piece]) -> List<Shake> {
  claim every shake: Shake {
    if shake.is_slight(stack) { result.has(shake) }
  }

  var shakes = List<Shake>()
  for at in 0..stack.size {
    invariant every shake: Shake {
      if shake.is_slight(stack[..at]) { shakes.has(shake) }
    }

    for distance in [-notch, notch] {
      for pace in sample_paces { shakes.push(Shake { at, distance, pace }) }
    }
  }

  shakes
}

fn flaw_in_try(design: Design, this_try: Try) -> Flaw? {
  solution = design.solution
  match this_try {
    :straight(pace) if ending(design, straightened(solution), pace) == :won => :needs_no_lean
    :tilt if not tilts(solution) => :barely_tilts
    :steady(pace) if ending(design, solution, pace) != :won => :loses_at(pace)
    :slip(shake) => flaw_in_shake(design, after_slip(solution, shake.at, shake.distance), shake)
    :nudge(shake) => flaw_in_shake(design, after_nudge(solution, shake.at, shake.distance), shake)
    else => none
  }
}

fn flaw_in_shake(design: Design, shaken: [Piece], shake: Shake) -> Flaw? {
  if ending(design, shaken, shake.pace) != :lost { return none }
  :too_touchy(shake.at, shake.distance, shake.pace)
}

// The first `done` tries have gone as they should.
pub type Check { design: Design, pub readonly total: Int, pub readonly done: Int = 0 }
  claim @design.is_buildable() and @design.changed_count() >= 2
  claim tries(@design) returns _ and 0 <= @done < @total == tries(@design).size
  claim every i in 0..@done { went_well(@design, tries(@design)[i]) }

// Only a check that has been through every try makes one of these.
pub type Approved { pub readonly design: Design }
  claim @design.is_buildable() and @design.changed_count() >= 2
  claim needs_a_lean(@design) and tilts(@design.solution)
  claim every pace in 1..=20 { ending(@design, @design.solution, pace) == :won }
  claim every at in 0..@design.solution.size {
    forgives(@design, after_slip(@design.solution, at, -4))
      and forgives(@design, after_slip(@design.solution, at, 4))
  }
  claim every at in 0..@design.solution.size {
    forgives(@design, after_nudge(@design.solution, at, -4))
      and forgives(@design, after_nudge(@design.solution, at, 4))
  }

pub type Outcome = unfinished(Check) | refused(Flaw) | passed(Approved)

pub fn begin(design: Design) -> Outcome {
  if not design.is_buildable() { return :refused(:unbuildable) }
  changed = design.changed_count()
  if changed < 2 { return :refused(:too_few_changed(changed)) }
  :unfinished(Check { design, total: tries(design).size })
}

// Plays one more try.
pub fn Check.advanced(self) -> Outcome {
  claim if result is :passed(approved) { approved.design == @design }
  claim if result is :unfinished(next) { next.design == @design and next.done == @done + 1 }

  if flaw_in_try(@design, tries(@design)[@done]) is some(flaw) { return :refused(flaw) }
  if @done + 1 < @total { return :unfinished(Check { ..self, done: @done + 1 }) }

  proof the_tries_leave_nothing_out(@design)
  :passed(Approved { design: @design })
}

spec fn went_well(design: Design, played: Try) -> Bool {
  flaw_in_try(design, played) returns _ and flaw_in_try(design, played) is none
}

// The tries that an approval rests on.
spec fn is_due(wanted: Try, design: Design) -> Bool {
  match wanted {
    :straight(pace) => pace is 1 | 10 | 20
    :tilt => true
    :steady(pace) => 1 <= pace <= 20
    :slip(shake) | :nudge(shake) => shake.is_slight(design.solution)
  }
}

spec fn Shake.is_slight(self, stack: [Piece]) -> Bool {
  0 <= @at < stack.size and @distance is -4 | 4 and @pace is 1 | 10 | 20
}

proof fn the_tries_leave_nothing_out(design: Design) {
  require every due: Try {
    if is_due(due, design) { went_well(design, due) }
  }

  claim needs_a_lean(design) by {
    prove every pace in [1, 10, 20] { went_well(design, :straight(pace)) }
  }

  claim tilts(design.solution) by { prove went_well(design, :tilt) }

  claim every pace in 1..=20 { ending(design, design.solution, pace) == :won } by {
    prove went_well(design, :steady(pace))
  }

  claim every at in 0..design.solution.size {
    every distance in [-4, 4] {
      forgives(design, after_slip(design.solution, at, distance))
        and forgives(design, after_nudge(design.solution, at, distance))
    }
  } by {
    prove every pace in [1, 10, 20] { went_well(design, :slip(Shake { at, distance, pace })) }
    prove every pace in [1, 10, 20] { went_well(design, :nudge(Shake { at, distance, pace })) }
  }
}
