// A child's picture, and whether a tower matches it.
import ./mix { Hue }
import ./pieces { Kind, Piece }
import ./run { Run }
import ./stack { Spot, settle }

// A cup counts as the one in the picture if it's built within this distance of it, across and up.
pub const leeway = 28

// One cup of a picture.
pub data Goal { x: Int, base: Int, hue: Hue }

// `solution` is one tower that works. Its fixtures are the ones that are on the table at the start,
// and its other pieces are the kit. Nothing can be built above `ceiling`.
pub data Picture { title: Text, note: Text, ceiling: Int, goals: List<Goal>, solution: List<Piece> }

// A picture of a solution's cups, whose colors are listed in the order that they're stacked.
pub fn drawn(
  title: Str,
  note: Str,
  ceiling: Int = 0,
  hues: [Hue] = [],
  solution: [Piece] = [],
) -> Picture {
  cups = settle(solution).filter(spot => spot.piece.kind == :cup)
  if cups.size != hues.size { panic("each cup of a picture needs one color") }
  goals =
    List.filled_by(cups.size, i => Goal { x: cups[i].piece.x, base: cups[i].base, hue: hues[i] })
  Picture { title, note, ceiling, goals, solution }
}

pub fn Picture.fixtures(self) -> List<Piece> { @solution.filter(piece => piece.kind.is_fixture()) }

// How far the table goes on each side of its middle.
pub fn Picture.reach(self) -> Int { (@ceiling + 180) * 2 / 3 }

// The same cups and kit on another table.
pub fn Picture.under(self, ceiling: Int) -> Picture { Picture { ..self, ceiling } }

// The blank page at the end has no cups to match.
pub fn Picture.is_blank(self) -> Bool { @goals.is_empty() }

// The position in the stack of the cup that stands where the goal is.
pub fn Goal.cup_among(self, spots: [Spot]) -> Int? {
  claim (result is none) == not spots.any(spot => @is_met_by(spot))
  claim if result is some(i) { 0 <= i < spots.size and @is_met_by(spots[i]) }

  spots.find_where(spot => {
    spot.piece.kind == :cup
      and (spot.piece.x - @x).abs() <= leeway
      and (spot.base - @base).abs() <= leeway
  })
}

spec fn Goal.is_met_by(self, spot: Spot) -> Bool {
  spot.piece.kind == Kind.cup
    and @x - leeway <= spot.piece.x <= @x + leeway
    and @base - leeway <= spot.base <= @base + leeway
}

// What has become of one cup of the picture.
pub type Finding = missing | fell | holds(Hue)

pub fn Picture.findings(self, run: Run) -> List<Finding> {
  @goals.map(goal => finding(goal.cup_among(run.spots), run))
}

fn finding(cup: Int?, run: Run) -> Finding {
  claim if result is :holds(hue) {
    cup is some(i) and run.tower.bodies[i].footing is :standing and run.liquids.held[i].hue() == hue
  }

  i = cup else return :missing
  if run.tower.bodies[i].is_standing() { :holds(run.liquids.held[i].hue()) } else { :fell }
}

pub fn Picture.is_matched_by(self, run: Run) -> Bool {
  // Nobody wins by stopping halfway, or while a drop could still spoil a cup.
  claim if result { run.is_over() }
  claim if result {
    run.liquids.lemon.volume() == 0 and run.liquids.drips.is_empty()
  }

  claim if result {
    every goal in @goals { goal.has_a_true_cup(run) }
  }

  // And nobody who has matched the picture is told that they haven't.
  claim if not result and not @goals.is_empty() and run.is_over() {
    any goal in @goals { not goal.has_a_true_cup(run) }
  }

  if @is_blank() or not run.is_over() { return false }
  @goals.all(goal => goal.is_reached(run))
}

fn Goal.is_reached(self, run: Run) -> Bool {
  claim result == @has_a_true_cup(run)

  cup = @cup_among(run.spots) else return false
  is_right = finding(cup, run) == :holds(@hue)

  // There isn't room for a second cup in one place.
  prove every i, spot in run.spots { i == cup or not @is_met_by(spot) }
  is_right
}

spec fn Goal.has_a_true_cup(self, run: Run) -> Bool {
  any i in 0..run.tower.bodies.size { @is_true_cup(run, i) }
}

// The piece is a cup that was built in the goal's place, it's still standing, and its mix really is
// that color.
spec fn Goal.is_true_cup(self, run: Run, i: Int) -> Bool {
  body = run.tower.bodies.get(i) else return false
  contents = run.liquids.held.get(i) else return false
  spot = run.spots.get(i) else return false
  body.piece.kind == Kind.cup
    and @x - leeway <= body.piece.x <= @x + leeway
    and @base - leeway <= spot.base <= @base + leeway
    and body.footing is :standing
    and contents.hue() == @hue
}

pub fn Goal.is_clear_of(self, other: Goal) -> Bool {
  max((@x - other.x).abs(), (@base - other.base).abs()) > 2 * leeway
}

pub proof fn no_cup_counts_twice(a: Goal, b: Goal, run: Run, cup: Int) {
  claim if a.is_clear_of(b) { not (a.is_true_cup(run, cup) and b.is_true_cup(run, cup)) }
}
