// A picture that a player has made, apart from its title.
import ./build
import ./mix { Hue }
import ./our_pictures { blank_picture }
import ./picture { Picture, drawn }
import ./pieces { Piece, notch }
import ./run { Run }
import ./tables
import ./vessels

const note = "This one is homemade. Its tray has just what its maker used."

// `hues` has the color that each cup ends, in the order that they're stacked.
pub data Design { solution: List<Piece>, hues: List<Hue> }

// What a try has made, or none if a cup fell.
pub fn Design.left_by(run: Run) -> Design? {
  bodies = run.tower.bodies
  cups = List.filled_by(bodies.size, i => i).filter(i => bodies[i].kind() == :cup)
  if cups.any(i => not bodies[i].is_standing()) { return none }
  Design {
    solution: bodies.map(body => body.piece),
    hues: cups.map(i => run.liquids.held[i].hue()),
  }
}

fn Design.cups(self) -> List<Piece> { @solution.filter(piece => piece.kind == :cup) }

// Whether a hand could build it on the blank page. Only such a design has a picture.
pub fn Design.is_buildable(self) -> Bool {
  build.is_allowed(@solution, blank_picture)
    and @solution.all(piece => piece.x % notch == 0)
    and @hues.size == @cups().size
}

// The picture as it's played, on the smallest table that will do.
pub fn Design.picture(self, title: Str = "") -> Picture {
  claim result.title == title and result.solution == @solution
  claim tables.is_on_smallest(result)

  // It has the cups of the picture that was checked, so no outline moves.
  claim result == Picture { ..@picture_as_built(), title, ceiling: result.ceiling }

  tables.on_smallest(Picture { ..@picture_as_built(), title })
}

// The picture on the blank page's table, where it's checked.
pub fn Design.picture_as_built(self) -> Picture {
  claim result.solution == @solution and result.ceiling == blank_picture.ceiling

  drawn("", note, ceiling: blank_picture.ceiling, hues: @hues, solution: @solution)
}

// How many cups end another color than they came from the tray.
pub fn Design.changed_count(self) -> Int {
  var changed = 0
  for i, cup in @cups() {
    if @hues[i] != vessels.first_contents(cup).hue() { changed += 1 }
  }

  changed
}
