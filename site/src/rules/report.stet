// How a try is going, in words.
import ./check { Flaw }
import ./mix { Mix }
import ./picture { Finding, Goal, Picture }
import ./pieces { Piece }
import ./run { Run }
import ./stack { Spot, settle }

pub fn status(picture: Picture, run: Run) -> Text {
  findings = picture.findings(run)
  missing = findings.count(finding => finding == :missing)
  if picture.is_matched_by(run) { return "Just like the picture!" }
  if run.is_over() { return verdict(picture, findings) }
  if run.liquids.lemon.volume() == 0 { return "Wait for the last drips…" }
  if run.has_begun {
    return "Squeeze until the lemon is dry. You can rest whenever you like."
  }

  if missing > 0 {
    return "Stand a cup in each dashed outline: {missing} to go."
  }

  if picture.is_blank() { return "Build whatever you like, and then squeeze." }
  "Every cup is in its place. Now hold the lemon to squeeze it."
}

// Names the highest cup that went wrong, since the ones below usually follow from it.
fn verdict(picture: Picture, findings: [Finding]) -> Text {
  goals = picture.goals
  wrong = List.filled_by(goals.size, i => i).filter(i => findings[i] != :holds(goals[i].hue))
  highest = wrong.max_by(i => goals[i].base) else return "What a lovely mess."
  "Not quite: {goals.size - wrong.size} of {goals.size} right. {fault(goals[highest], findings[highest])}"
}

fn fault(goal: Goal, finding: Finding) -> Text {
  match finding {
    :missing => "A {goal.hue.label} cup is missing from its place."
    :fell => "A cup fell off."
    :holds(hue) => "A cup that should be {goal.hue.label} is {hue.label}."
  }
}

// Tells a maker why a tower can't be a picture, and what might mend it.
pub fn refusal(flaw: Flaw, stack: [Piece]) -> Text {
  match flaw {
    :unbuildable => "Nobody could build this from the tray, so clear the table and start again."
    :cup_fell => "A cup fell, so give it a firmer footing."
    :too_few_changed(count) => "{if count == 0 { "No" } else { "Only one" }} cup changed color, and a picture needs two, so tip one into another."
    :needs_no_lean =>
      "It needs no lean, since it also wins when it's straightened, so make a cup have to tip."
    :barely_tilts => "It needs no lean, since no piece tilts as much as three degrees while it's squeezed at pace 10, so make a cup have to tip."
    :loses_at(pace) => "It loses at pace {pace} of 20 on the slider, so watch it at that pace, and mend what goes wrong."
    :too_touchy(at, distance, pace) => {
      side = if distance < 0 { "left" } else { "right" }
      "It loses at pace {pace} with the picked {stack[at].kind.label} a notch to the {side}, so leave more room for that slip."
    }
  }
}

pub fn describe_picture(picture: Picture) -> Text {
  if picture.is_blank() { return "A blank page" }
  hues = picture.goals.sorted_by(goal => (-goal.base, goal.x)).map(goal => goal.hue.label)
  "A child's picture of cups. From the top: {hues.join(", ")}"
}

// Lists the pieces from the bottom up, with how far across and how far up each one is.
pub fn describe_tower(run: Run) -> Text {
  spots = run.spots
  if spots.is_empty() { return "An empty table" }
  order = List.filled_by(spots.size, i => i).sorted_by(i => (spots[i].base, spots[i].piece.x))
  order.map(i => describe_piece(spots[i], run.liquids.held[i])).join("; ")
}

fn describe_piece(spot: Spot, contents: Mix) -> Text {
  place = "{spot.piece.kind.label} at {spot.piece.x}, {spot.base}"
  if contents.hue() == :plain { place } else { "{contents.hue().label} {place}" }
}
