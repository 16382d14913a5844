// The tables that a homemade picture can be played on. Each goes by its ceiling, from which its
// edges follow.
import ./build { is_allowed }
import ./picture { Goal, Picture }
import ./pieces { Kind }

// These are the tables of picture 1, picture 3 and the blank page.
pub const small = 200
pub const middling = 290
pub const great = 390

// A drawn cup's top is at least this far below the ceiling of any but the great table.
const headroom = 20

// The same picture on the smallest table that will do.
pub fn on_smallest(picture: Picture) -> Picture {
  claim result == picture.under(result.ceiling) and is_on_smallest(result)

  // A smaller table never takes away the solution.
  claim if is_allowed(picture.solution, picture.under(great)) {
    is_allowed(result.solution, result)
  }

  for ceiling in [small, middling] {
    if will_do(picture.under(ceiling)) { return picture.under(ceiling) }
  }

  picture.under(great)
}

pub spec fn is_on_smallest(picture: Picture) -> Bool {
  picture.ceiling
    == (if suits(picture, 200, 253) { 200 } else if suits(picture, 290, 313) { 290 } else { 390 })
}

spec fn suits(picture: Picture, ceiling: Int, edge: Int) -> Bool {
  is_allowed(picture.solution, picture.under(ceiling)) and every goal in picture.goals {
    -edge <= goal.x - 32 and goal.x + 32 <= edge and goal.base + 60 <= ceiling - 20
  }
}

pub fn larger_than(ceiling: Int) -> List<Int> { [middling, great].filter(it => it > ceiling) }

// The drawing has only the cups, and a cork or a ruler may stand further out or higher than they
// do.
fn will_do(picture: Picture) -> Bool {
  picture.goals.all(goal => has_room(goal, picture)) and is_allowed(picture.solution, picture)
}

fn has_room(goal: Goal, picture: Picture) -> Bool {
  goal.x.abs() + Kind.cup.width / 2 <= picture.reach()
    and goal.base + Kind.cup.height + headroom <= picture.ceiling
}
