// Turning the try that has just ended on the blank page into a picture.
import ./checking
import ./game
import ./homemade
import ./rules/album
import ./rules/check { Approved, Flaw }
import ./rules/design { Design }
import ./rules/report
import ./rules/titles { Title }

pub type Step = idle | checking(share_done: F64) | refused(reason: Text) | naming(Approved)

pub var step = Step.idle

pub live is_offered = game.bench.picture.is_blank() and game.bench.run.is_over()

pub live remark: Text? = match @step {
  :checking(_) => "Checking that it's a fair puzzle…"
  :refused(reason) => reason
  else => none
}

// A change to the tower, a retry and a turn of the page all start a fresh try.
task abandon_with_the_try {
  run while not @is_offered

  abandon()
}

pub fn abandon() {
  begin.stop()
  @step = :idle
}

pub action begin() {
  skip if running

  if homemade.is_full {
    @step = :refused(album.no_room)
    return
  }

  design = Design.left_by(game.bench.run) else return refuse(:cup_fell)
  match await checking.examine(design, share => @step = :checking(share)) {
    :refused(flaw) => refuse(flaw)
    :passed(approved) => @step = :naming(approved)
  }
}

fn refuse(flaw: Flaw) {
  @step = :refused(report.refusal(flaw, game.bench.stack))
  if flaw is :too_touchy(at, _, _) { game.select(at) }
}

// Returns false if another tab has filled the album since the check began.
pub fn finish(title: Title, approved: Approved) -> Bool {
  game.turn_to(homemade.hang(title, approved) else return false)
  true
}
