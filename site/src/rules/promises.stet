// What a player can count on in a picture that has passed the check. The page doesn't import this.
import ./attempts { adjusted }
import ./bench { Adjustment }
import ./build { is_allowed }
import ./check { Approved }
import ./fairness { after_nudge, ending }
import ./pieces { Piece }
import ./run { Pace, play }

// What the check found on the blank page's table is true on the one that the picture is played on.
pub proof fn holds_on_its_own_table(approved: Approved, title: Str, stack: [Piece], pace: Pace) {
  require pace > 0

  spec design = approved.design
  claim if design.picture(title: title) returns picture {
    is_allowed(design.solution, picture)
  } by {
    prove ending(design, design.solution, 1) == :won
  }

  claim if design.picture(title: title) returns picture
      and ending(design, stack, pace) returns found {
    if is_allowed(stack, picture) {
      found == (if picture.is_matched_by(play(stack, pace)) { :won } else { :lost })
    }
  } by {
    if design.picture(title: title) returns picture and ending(design, stack, pace) returns _ {
      build.a_larger_table_allows_as_much(stack, picture, design.picture_as_built())
    }
  }
}

// Nobody loses a homemade picture by one press of Nudge.
pub proof fn a_nudge_is_forgiven(
  approved: Approved,
  title: Str,
  at: Int,
  way: Adjustment,
  pace: Pace,
) {
  require 0 <= at < approved.design.solution.size and way is :left | :right and pace is 1 | 10 | 20

  spec design = approved.design
  spec nudged = after_nudge(design.solution, at, if way == :left { -4 } else { 4 })

  // The tower that the check tried wins, wherever the picture's own table has room for it.
  claim if design.picture(title: title) returns picture and is_allowed(nudged, picture) {
    picture.is_matched_by(play(nudged, pace))
  } by {
    holds_on_its_own_table(approved, title, nudged, pace)
  }

  // So the tower that a player has after really pressing the button wins.
  claim if design.picture(title: title) returns picture
      and adjusted(picture, at, way) returns some(stack) {
    picture.is_matched_by(play(stack, pace))
  } by {
    if design.picture(title: title) returns picture
        and adjusted(picture, at, way) returns some(stack) {
      holds_on_its_own_table(approved, title, stack, pace)
      prove is_allowed(picture.solution, picture)
      prove stack == nudged
    }
  }
}
