// The picture that's up, the tower that's being built for it, and the squeeze.
import ./rules/album { pages }
import ./rules/bench { Bench }
import ./rules/body { tick }
import ./rules/run { Pace }

pub var page = 0
pub var bench = Bench(pages[0], pages[0].solution)
pub var pace: Pace = 10
pub var is_squeezing = false

// These time the drawing's flourishes, and the rules never see them.
pub var seconds_since_filled = 0.0
pub var seconds_since_won = 0.0

pub live is_won = @bench.picture.is_matched_by(@bench.run)
pub live is_dry = @bench.run.liquids.lemon.volume() == 0

task keep_time {
  var last_frame = await Window.next_frame(), owed = 0.0
  loop {
    now = await Window.next_frame()

    // A hidden tab gets no frames, so a long gap counts as a short one.
    owed += min(now - last_frame, 250.0) / 1000.0
    last_frame = now
    while owed >= tick {
      owed -= tick
      advance()
    }
  }
}

fn advance() {
  @bench.step(if @is_squeezing { @pace } else { 0 })
  if @is_dry { @is_squeezing = false }
  @seconds_since_filled += tick
  @seconds_since_won = if @is_won { @seconds_since_won + tick } else { 0.0 }
}

// A button or a key that's let go in another window is never reported.
task let_go_on_leaving {
  loop {
    await Window.wait_for(["blur"])
    let_go()
  }
}

pub fn squeeze() { @is_squeezing = not @is_dry }
pub fn let_go() { @is_squeezing = false }
pub fn set_pace(drops_a_second: Pace) { @pace = drops_a_second }

pub fn retry() {
  let_go()
  @bench.retry()
  @seconds_since_filled = 0.0
}
