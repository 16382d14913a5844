// What's beside the table: the picture to match, and the lemon's controls.
import browser
import icons { Icon }
import ../art/drawing
import ../art/sheet
import ../game
import ../making
import ../rules/mix { parts_per_drop }
import ../rules/report
import ./keepsake { KeepsakeTools }
import ./lettering { Lettering }
import ./naming { Naming }

pub view TapedPicture() {
  picture = game.page.picture

  <section class="brief" key={game.page.id}>
    <figure class="taped">
      <canvas
        role="img"
        aria-label={report.describe_picture(picture)}
        on.mount={keep_painted(element)}
      ></canvas>
    </figure>
    // The crayon alphabet has only A to Z, and a homemade title can have any character.
    if game.page.is_homemade() {
      <h2 class="typed" dir="auto">{picture.title}</h2>
    } else {
      <h2><Lettering words={picture.title}/></h2>
    }
    <p>{picture.note}</p>
    <KeepsakeTools page={game.page}/>
  </section>
}

fn keep_painted(canvas: HTMLCanvasElement) {
  ResizeObserver(_ => {
    picture = game.page.picture
    sheet.paint(canvas, drawing.frame(picture), pen => drawing.draw(pen, picture))
  }).observe(canvas)
}

pub view LemonControls() {
  live status =
    game.complaint else making.remark else report.status(game.bench.picture, game.bench.run)
  live has_begun = game.bench.run.has_begun

  <section class="controls">
    <p role="status" class="verdict" class.won={game.is_won}>{@status}</p>
    if making.step is :checking(share_done) {
      <progress aria-label="Checking the picture" value={share_done}></progress>
    }
    <SqueezeButton/>
    <label class="pace">
      <span>"Gently"</span>
      <input
        type="range"
        aria-label="Drops a second"
        min="1"
        max="20"
        value={game.pace}
        on.input={game.set_pace(value)}
        on.focus={game.select(none)}
      />
      <span>"Hard"</span>
    </label>
    <div class="afterward">
      <button disabled={not @has_begun} on.click={game.retry()}>
        <Icon name={icons.rotate_ccw}/>"Try again"
      </button>
      if game.is_won and game.next_page is some(next) {
        <button class="primary" on.click={game.turn_to(next)}>
          "Next picture"<Icon name={icons.arrow_right}/>
        </button>
      }
      if making.is_offered {
        <button class="primary" aria-disabled={making.begin.running} on.click={making.begin()}>
          <Icon name={icons.palette}/>"Make it a picture"
        </button>
      }
    </div>
    if making.step is :naming(approved) { <Naming approved={approved}/> }
  </section>
}

view SqueezeButton() {
  live drops_left = game.bench.run.liquids.lemon.volume() / parts_per_drop

  var is_held_by_key = false

  fn hold_by_key() {
    @is_held_by_key = true
    game.squeeze()
  }

  // The button also loses the focus when the lemon itself is pressed, which mustn't end that
  // squeeze.
  fn release_key() {
    if @is_held_by_key { game.let_go() }
    @is_held_by_key = false
  }

  // The empty on.pointermove makes the button hear a release that happens outside it.
  <button
    id="squeeze"
    aria-disabled={game.is_dry}
    class.squeezing={game.is_squeezing}
    on.pointerdown={if event.button == 0 { game.squeeze() }}
    on.pointermove={}
    on.pointerup={game.let_go()}
    on.pointercancel={game.let_go()}
    on.contextmenu={event.prevent_default()}
    on.keydown={if event.key is " " | "Enter" and not event.repeat { hold_by_key() }}
    on.keyup={if event.key is " " | "Enter" { release_key() }}
    on.blur={release_key()}
  >
    <Lettering words={if game.is_dry { "All squeezed" } else { "Hold to squeeze" }}/>
    <small>"{@drops_left.with_noun("drop", "drops")} left"</small>
  </button>
}
