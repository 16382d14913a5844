// The kitchen table, where the tower stands.
import browser
import ../art/crayon { Pen }
import ../art/kitchen
import ../art/lemon
import ../art/marks
import ../art/scene
import ../art/sheet
import ../game
import ../hand
import ../rules/build
import ../rules/carry { Carry }
import ../rules/pages { our_pages }
import ../rules/report
import ../rules/run { Run }
import ./tray { PieceTools }

// Fresh juice takes this long to scribble itself in.
const scribbling_seconds = 0.5

live frame = scene.frame(game.bench.picture)

pub view Stage() {
  live description = report.describe_tower(game.bench.run)

  // A browser follows a tap with a click on whatever is there by then, unless touchend prevents it.
  // It also steers a finger to a nearby button, unless the canvas has a handler for the mouse.
  <div class="stage">
    <canvas
      key={game.bench.picture.ceiling}
      aria-hidden="true"
      on.mount={keep_kitchen_painted(element)}
    ></canvas>
    <canvas
      id="tower"
      role="img"
      aria-label={@description}
      class.can-grab={hand.is_over_something}
      class.grabbing={hand.carried is not none}
      on.mount={await animate(element)}
      on.pointerdown={hand.press_table(event)}
      on.pointermove={hand.move(event)}
      on.pointerup={hand.release(event)}
      on.pointercancel={hand.cancel()}
      on.touchend={event.prevent_default()}
      on.mousedown={}
      on.contextmenu={event.prevent_default()}
    ></canvas>
    <PieceTools/>
    if game.is_peeking {
      <button class="give-up" on.click={game.build_solution()}>"Build it for me"</button>
    }
  </div>
}

// An observer is also called once as it starts.
fn keep_kitchen_painted(canvas: HTMLCanvasElement) {
  ResizeObserver(_ => sheet.paint(canvas, @frame, pen => kitchen.draw(pen, @frame))).observe(canvas)
}

// All that the drawing of the tower depends on.
data Shown {
  page_id: Text,
  run: Run,
  selected: Int?,
  carried: Carry?,
  is_peeking: Bool,
  is_squeezing: Bool,
  inked: F64,
  confetti_age: F64,
}

live inked = min(game.seconds_since_filled / scribbling_seconds, 1.0)

live shown = Shown {
  page_id: game.page.id,
  run: game.bench.run,
  selected: game.bench.selected,
  carried: hand.carried,
  is_peeking: game.is_peeking,
  is_squeezing: game.is_squeezing,
  inked: @inked,
  confetti_age: min(game.seconds_since_won, marks.confetti_seconds),
}

// A tower that's standing still isn't drawn again, which spares the battery.
fn animate(canvas: HTMLCanvasElement) {
  var painted: Shown? = none, painted_width = 0
  loop {
    if painted != @shown or painted_width != canvas.client_width {
      sheet.paint(canvas, @frame, pen => draw(pen))
      painted = @shown
      painted_width = canvas.client_width
    }

    _ = await Window.next_frame()
  }
}

// During a drag, the tower is shown upright and as it would be if the drag ended there.
fn draw(pen: Pen) {
  carried = hand.carried else return draw_run(pen, game.bench.run, game.bench.selected)
  if hand.landing is some(placed) {
    draw_run(pen, Run(placed.stack), placed.at)
  } else if carried.origin() is some(at) {
    draw_run(pen, Run(build.without(game.bench.stack, at)), none)
  } else {
    draw_run(pen, Run(game.bench.stack), none)
  }

  marks.cargo(pen, carried)
}

fn draw_run(pen: Pen, run: Run, selected: Int?) {
  picture = game.bench.picture
  if game.is_peeking { marks.solution(pen, picture) } else { marks.empty_places(pen, picture, run) }
  scene.draw(pen, run, @frame.top, @inked)
  marks.stickers(pen, picture, run)
  if selected is some(at) { marks.selection(pen, run.tower.bodies[at]) }
  if game.page.id == our_pages[0].id and run.tower.bodies.is_empty() { marks.first_step(pen) }
  lemon.draw(pen, run, picture, game.is_squeezing)
  if game.is_won { marks.confetti(pen, run.lemon_at, game.seconds_since_won) }
}
