// What the pointer is doing: carrying something, or holding the lemon. It does one thing at a time.
import page
import ./art/lemon
import ./art/scene
import ./game
import ./rules/build { Supply }
import ./rules/carry { Carry }
import ./rules/pieces { Piece }
import ./rules/vector { Vector, xy }

// What a press amounts to. It's only ever one of these, and each adds a piece from the tray at just
// one moment, so no press adds two.
type Gesture =
  // A finger or a pen on the tray. It adds as it lifts, since browsers differ in how far it may
  // slide and still click.
  | tap(Supply)
  // Any other press that stays where it is. On the tray, it adds with the browser's click.
  | click
  // A press that has strayed, even if it has come back. It puts its piece where it's let go.
  | drag

// A tap can stray this many pixels, and a click becomes a drag as soon as it has gone this many.
const tap_distance = 10.0
const drag_distance = 4.0

// `pixels` is how far the pointer is from where it was pressed.
fn Gesture.after_moving(self, pixels: F64) -> Gesture {
  match self {
    :tap(_) if pixels > tap_distance => :drag
    :click if pixels >= drag_distance => :drag
    else => self
  }
}

// This outlasts its press, since the browser's click comes after the release.
var gesture = Gesture.click

// `page_id` and `stack` are as they were when the press began.
data Grab {
  carry: Carry,
  page_id: Text,
  stack: List<Piece>,
  pointer_id: Int,
  pressed_at: Vector,
  is_over_table: Bool = true,
}

var grab: Grab? = none

pub var is_over_something = false

// A drag is forgotten if a key or another finger changes the tower in the middle of it.
live is_holding =
  @grab is some(held) and held.page_id == game.page.id and held.stack == game.bench.stack

live drag = if @is_holding and @gesture is :drag { @grab } else { none }

pub live carried = @drag?.carry

pub live landing = if @drag is some(held) and held.is_over_table {
  held.carry.landing(game.bench)
} else {
  none
}

fn on_screen(event: PointerEvent) -> Vector { xy(event.client_x, event.client_y) }

fn in_scene(event: PointerEvent) -> Vector {
  box = page.rect("#tower") else panic("the tower's canvas is always drawn")
  scene.frame(game.bench.picture).point_at(on_screen(event) - xy(box.x, box.y), box.width)
}

fn is_in_view(point: Vector) -> Bool {
  frame = scene.frame(game.bench.picture)
  point.x.abs() <= frame.width / 2.0 and -scene.table_depth <= point.y <= frame.top
}

fn is_on_lemon(point: Vector) -> Bool { lemon.is_at(game.bench.run, game.bench.picture, point) }

fn can_start(event: PointerEvent) -> Bool {
  event.button == 0 and (not @is_holding or @grab?.pointer_id == event.id)
}

fn pick_up(carried: Carry, event: PointerEvent, begun: Gesture) {
  @gesture = begun
  @grab = Grab {
    carry: carried,
    page_id: game.page.id,
    stack: game.bench.stack,
    pointer_id: event.id,
    pressed_at: on_screen(event),
  }
}

pub fn press_tray(supply: Supply, event: PointerEvent) {
  if not can_start(event) { return }
  begun: Gesture = if event.touch or event.pen { :tap(supply) } else { :click }
  pick_up(carry.from_tray(supply, in_scene(event)), event, begun)
}

pub fn press_table(event: PointerEvent) {
  if not can_start(event) { return }
  point = in_scene(event)
  piece = carry.piece_at(game.bench.run, point)
  game.select(piece)
  if piece is some(at) {
    pick_up(carry.from_tower(game.bench.stack, at, point), event, :click)
  } else if is_on_lemon(point) {
    game.squeeze()
  }
}

pub fn move(event: PointerEvent) {
  point = in_scene(event)
  @is_over_something = carry.piece_at(game.bench.run, point) is not none or is_on_lemon(point)
  if edit @grab is some(held) and held.pointer_id == event.id {
    held.carry.pointer = point
    held.is_over_table = is_in_view(point)
    @gesture = @gesture.after_moving((on_screen(event) - held.pressed_at).length())
  }
}

pub fn release(event: PointerEvent) {
  game.let_go()
  if @grab?.pointer_id != event.id { return }
  match copy @gesture {
    :tap(supply) => game.add(supply)
    :click => {}
    :drag => put_down()
  }

  @grab = none
}

// A browser may also click after a tap or a drag, which `release` has already dealt with. Enter and
// the space bar click without any press, and so with a count of 0.
pub fn click_tray(supply: Supply, event: PointerEvent) {
  is_by_key = event.click_count == 0
  follows_tap_or_drag = @grab is none and @gesture is not :click
  if is_by_key or not follows_tap_or_drag { game.add(supply) }
}

// A piece that's let go away from the table goes back in the tray.
fn put_down() {
  held = copy @drag else return
  if held.is_over_table {
    game.place(copy @landing, held.carry.cargo is :soda)
  } else if held.carry.origin() is some(at) {
    game.put_back(at)
  }
}

pub fn cancel() {
  game.let_go()
  @grab = none
}
