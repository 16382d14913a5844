// The kitchen table, where the tower stands.
import browser
import ../art/crayon { Pen }
import ../art/kitchen
import ../art/lemon
import ../art/marks
import ../art/scene
import ../art/sheet
import ../game

// Fresh juice takes this long to scribble itself in.
const scribbling_seconds = 0.5

live frame = scene.frame(game.bench.picture)

pub view Stage() {
  <div class="stage">
    <canvas key={game.page} aria-hidden="true" on.mount={keep_kitchen_painted(element)}></canvas>
    <canvas
      id="tower"
      role="img"
      aria-label="Your tower"
      on.mount={await animate(element)}
    ></canvas>
  </div>
}

// An observer is also called once as it starts.
fn keep_kitchen_painted(canvas: HTMLCanvasElement) {
  ResizeObserver(_ => sheet.paint(canvas, @frame, pen => kitchen.draw(pen, @frame))).observe(canvas)
}

fn animate(canvas: HTMLCanvasElement) {
  loop {
    sheet.paint(canvas, @frame, pen => draw(pen))
    _ = await Window.next_frame()
  }
}

fn draw(pen: Pen) {
  picture = game.bench.picture
  run = game.bench.run
  marks.empty_places(pen, picture, run)
  scene.draw(pen, run, @frame.top, min(game.seconds_since_filled / scribbling_seconds, 1.0))
  marks.stickers(pen, picture, run)
  lemon.draw(pen, run, game.is_squeezing, @frame.top)
  if game.is_won { marks.confetti(pen, run.lemon_at, game.seconds_since_won) }
}
