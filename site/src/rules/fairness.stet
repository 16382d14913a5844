// What makes a design a fair puzzle. check.stet plays the tries that find out.
import math { pi }
import ./build { is_allowed, replaced, slid }
import ./design { Design }
import ./pieces { Piece }
import ./run { Pace, Run, play }
import ./stack { settle }

// Three degrees, in radians.
const least_tilt = 3.0 * pi / 180.0

// A tower is skipped if the blank page's edge or ceiling wouldn't allow it. A smaller table would
// skip more towers, and so pass designs that this one refuses.
pub type Ending = won | lost | skipped

// How a tower does against the design's picture, when it's squeezed at a steady pace.
pub fn ending(design: Design, stack: [Piece], pace: Pace) -> Ending {
  picture = design.picture_as_built()
  if not is_allowed(stack, picture) { return :skipped }
  if picture.is_matched_by(play(stack, pace)) { :won } else { :lost }
}

// A design forgives a slip or a nudge if the tower that it leaves doesn't lose at pace 1, 10 or 20.
pub spec fn forgives(design: Design, stack: [Piece]) -> Bool {
  every pace in [1, 10, 20] {
    ending(design, stack, pace) returns _ and ending(design, stack, pace) is :won | :skipped
  }
}

// A slip happens as the tower is built. One piece is put down `distance` to the right of its place,
// and they all go down in the same order.
pub fn after_slip(stack: [Piece], at: Int, distance: Int) -> List<Piece> {
  claim result.size == stack.size
  claim every i in 0..stack.size {
    result[i] == (if i == at { Piece { ..stack[i], x: stack[i].x + distance } } else { stack[i] })
  }

  replaced(stack, at, Piece { ..stack[at], x: stack[at].x + distance }).stack
}

// A nudge happens to the finished tower, by a press of Nudge. Unlike a slip, it can lift the piece
// onto a neighbor that was put down after it.
pub fn after_nudge(stack: [Piece], at: Int, distance: Int) -> List<Piece> {
  slid(stack, at, distance).stack
}

pub spec fn needs_a_lean(design: Design) -> Bool {
  every pace in [1, 10, 20] {
    ending(design, straightened(design.solution), pace) is :lost | :skipped
  }
}

// Each piece, in order, goes to the middle of the one that it stood on.
pub fn straightened(stack: [Piece]) -> List<Piece> {
  var straight = List<Piece>()
  for spot in settle(stack) {
    x = if spot.support is some(under) { straight[under].x } else { spot.piece.x }
    straight.push(Piece { ..spot.piece, x })
  }

  straight
}

// Whether any piece ever tilts enough, from the first drop at pace 10. The sway before that, as the
// tower finds its balance, pours nothing.
pub fn tilts(stack: [Piece]) -> Bool {
  var run = Run(stack)
  while not run.is_over() {
    run.step(10)
    if run.tower.bodies.any(body => body.pose.angle.abs() >= least_tilt) { return true }
  }

  false
}
