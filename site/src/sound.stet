// Plinks, pops and thuds. These follow the game, and the game never waits for them.
import browser
import ./game
import ./progress
import ./rules/run { Run }

var audio: AudioContext? = none

// A browser only allows sound to start during a click or a key press.
pub fn wake() {
  if @audio is none and not progress.is_muted and window.supports("AudioContext") {
    @audio = AudioContext()
  }
}

task listen_to_the_tower {
  run while game.bench.run.has_begun

  loop {
    (before, fallen) = (copy game.bench.run.liquids.held, fallen_count(game.bench.run))
    await sleep(80ms)
    run = game.bench.run
    if fallen_count(run) > fallen { note(120.0, 0.25, bend: 0.4) }
    for i, contents in run.liquids.held {
      if before.get(i) is some(earlier) and contents.volume() > earlier.volume() { plink(run, i) }
    }
  }
}

fn fallen_count(run: Run) -> Int { run.tower.bodies.count(body => body.footing is :fallen) }

// A vessel's note rises as it fills, and foam pops much higher.
fn plink(run: Run, piece: Int) {
  if run.brims[piece].foam > 0.0 { return note(1500.0 + F64(Random.below(900)), 0.03) }
  note(260.0 + 5.0 * run.liquids.held[piece].in_drops() + F64(Random.below(40)), 0.09, bend: 1.7)
}

task fanfare {
  run while game.is_won

  for pitch in [523.25, 659.25, 783.99, 1046.5] {
    note(pitch, 0.6)
    await sleep(110ms)
  }
}

// `bend` multiplies the pitch over the length of the note.
fn note(pitch: F64, seconds: F64, bend: F64 = 1.0) {
  context = @audio else return
  if progress.is_muted { return }
  (start, end) = (context.current_time, context.current_time + seconds)
  tone = OscillatorNode(context, type: :sine)
  tone.frequency.set_value_at_time(pitch, start)
  tone.frequency.exponential_ramp_to_value_at_time(pitch * bend, end)
  volume = GainNode(context)
  volume.gain.set_value_at_time(0.09, start)
  volume.gain.exponential_ramp_to_value_at_time(0.001, end)
  tone.connect(volume)
  volume.connect(context.destination)
  tone.start(start)
  tone.stop(end)
}
