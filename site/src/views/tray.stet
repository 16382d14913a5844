// The tray of things to build with, and the tools for changing the tower.
import browser
import icons { Icon }
import ../art/sheet { Frame }
import ../art/things
import ../game
import ../hand
import ../rules/build { Supply }
import ../rules/pieces { Piece }
import ../rules/vector { Pose, xy }

pub view Tray() {
  live supplies = build.supplies(game.bench.picture)

  <section class="tray" aria-label="Things to build with">
    <div class="supplies">
      for supply in @supplies key supply.label() { <SupplyButton supply={supply}/> }
    </div>
    <TowerTools/>
  </section>
}

view SupplyButton(supply: Supply) {
  live left = build.left_over(supply, game.bench.picture, game.bench.stack)

  // Adding a piece can shift the page, so the click that follows a tap is prevented.
  <button
    class="supply"
    aria-label="Add {supply.label()}, {@left} left"
    disabled={@left == 0}
    on.pointerdown={if @left > 0 { hand.press_tray(supply, event) }}
    on.pointermove={hand.move(event)}
    on.pointerup={hand.release(event)}
    on.pointercancel={hand.cancel()}
    on.touchend={event.prevent_default()}
    on.click={hand.click_tray(supply, event)}
  >
    <canvas aria-hidden="true" on.mount={paint_supply(element, supply)}></canvas>
    <small>
      {if supply is :soda { "soda" } else { supply.label() }}
    </small>
    <b>"{@left}"</b>
  </button>
}

// How much of the scene a button's picture shows. The ruler runs off its edges.
table icon_width(supply: Supply) -> F64 {
  :piece(:teapot) => 140.0
  :piece(:spoon)  => 120.0
  else            => 76.0
}

fn paint_supply(canvas: HTMLCanvasElement, supply: Supply) {
  width = icon_width(supply)
  sheet.paint(canvas, Frame { left: -width / 2.0, top: width / 2.0, width }, pen => {
    :piece(kind) = supply else return things.soda_box(pen, xy(0, 0))

    // Long things only fit from corner to corner.
    pose = Pose.pinned(
      xy(0, F64(kind.height) / 2.0),
      xy(0, 0),
      if kind.width > 100 { -0.78 } else { 0.0 },
    )
    things.draw(pen, things.Thing { ..things.fresh(Piece { kind, x: 0 }, xy(0, 0)), pose })
  })
}

view TowerTools() {
  <div class="tools">
    if not game.bench.picture.is_blank() {
      <button aria-pressed={game.is_peeking} on.click={game.toggle_peek()}>
        <Icon name={icons.eye}/>"Peek"
      </button>
    }
    <button disabled={not game.bench.can_undo()} on.click={game.undo()}>
      <Icon name={icons.undo_2}/>"Undo"
    </button>
    <button disabled={game.bench.is_clear()} on.click={game.clear()}>
      <Icon name={icons.eraser}/>"Clear"
    </button>
  </div>
}

// These lie along the edge of the table while a piece is selected.
pub view PieceTools() {
  live selected = game.bench.selected_piece()

  if @selected is some(piece) and hand.carried is none {
    <div class="piece-tools" role="group" aria-label="The selected {piece.kind.label}">
      <button aria-label="Nudge left" on.click={game.adjust(:left)}>
        <Icon name={icons.arrow_left}/>
      </button>
      <button aria-label="Nudge right" on.click={game.adjust(:right)}>
        <Icon name={icons.arrow_right}/>
      </button>
      if piece.kind.can_turn() {
        <button on.click={game.adjust(:turn)}>"Turn"</button>
      }
      if piece.has_soda {
        <button on.click={game.adjust(:remove_soda)}>"No soda"</button>
      }
      <button on.click={game.put_back_selected()}>"Put back"</button>
    </div>
  }
}
