// What the pointer is doing: carrying something, or holding the lemon. It does one thing at a time.
import page
import ./art/lemon
import ./art/scene
import ./game
import ./rules/build { Supply }
import ./rules/carry { Carry }
import ./rules/pieces { Piece }
import ./rules/vector { Vector, xy }

// A press becomes a drag once it has moved this many pixels.
const drag_distance = 4.0

// A touch on the tray is a tap for as long as it stays within this many.
const tap_distance = 10.0

// `page_id` and `stack` are as they were when the press began. `tapped` is what a touch on the tray
// adds, unless it becomes a drag.
data Grab {
  carry: Carry,
  page_id: Text,
  stack: List<Piece>,
  pointer_id: Int,
  pressed_at: Vector,
  tapped: Supply?,
  has_moved: Bool = false,
  is_over_table: Bool = true,
}

var grab: Grab? = none

// A browser may send a click after a drag or a tap that's been dealt with here.
pub var is_click_spent = false
pub var is_over_something = false

// A drag is forgotten if a key or another finger changes the tower in the middle of it.
live is_holding =
  @grab is some(held) and held.page_id == game.page.id and held.stack == game.bench.stack

live drag = if @is_holding and @grab?.has_moved == true { @grab } else { none }

pub live carried = @drag?.carry

pub live landing = if @drag is some(held) and held.is_over_table {
  held.carry.landing(game.bench)
} else {
  none
}

fn on_screen(event: PointerEvent) -> Vector { xy(event.client_x, event.client_y) }

fn in_scene(event: PointerEvent) -> Vector {
  box = page.rect("#tower") else panic("the tower's canvas is always drawn")
  scene.frame(game.bench.picture).point_at(on_screen(event) - xy(box.x, box.y), box.width)
}

fn is_in_view(point: Vector) -> Bool {
  frame = scene.frame(game.bench.picture)
  point.x.abs() <= frame.width / 2.0 and -scene.table_depth <= point.y <= frame.top
}

fn is_on_lemon(point: Vector) -> Bool { lemon.is_at(game.bench.run, game.bench.picture, point) }

fn can_start(event: PointerEvent) -> Bool {
  event.button == 0 and (not @is_holding or @grab?.pointer_id == event.id)
}

fn pick_up(carried: Carry, event: PointerEvent, tapped: Supply? = none) {
  @grab = Grab {
    carry: carried,
    page_id: game.page.id,
    stack: game.bench.stack,
    pointer_id: event.id,
    pressed_at: on_screen(event),
    tapped,
  }

  @is_click_spent = false
}

pub fn press_tray(supply: Supply, event: PointerEvent) {
  if not can_start(event) { return }
  tapped: Supply? = if event.touch or event.pen { supply } else { none }
  pick_up(carry.from_tray(supply, in_scene(event)), event, tapped: tapped)
}

pub fn press_table(event: PointerEvent) {
  if not can_start(event) { return }
  point = in_scene(event)
  piece = carry.piece_at(game.bench.run, point)
  game.select(piece)
  if piece is some(at) {
    pick_up(carry.from_tower(game.bench.stack, at, point), event)
  } else if is_on_lemon(point) {
    game.squeeze()
  }
}

pub fn move(event: PointerEvent) {
  point = in_scene(event)
  @is_over_something = carry.piece_at(game.bench.run, point) is not none or is_on_lemon(point)
  if edit @grab is some(held) and held.pointer_id == event.id {
    held.carry.pointer = point
    held.is_over_table = is_in_view(point)
    distance = (on_screen(event) - held.pressed_at).length()
    is_far = if held.tapped is none { distance >= drag_distance } else { distance > tap_distance }
    if is_far { held.has_moved = true }
  }
}

// A piece that's let go away from the table goes back in the tray.
pub fn release(event: PointerEvent) {
  game.let_go()
  if @grab?.pointer_id != event.id { return }
  if copy @drag is some(held) {
    if held.is_over_table {
      game.place(copy @landing, held.carry.cargo is :soda)
    } else if held.carry.origin() is some(at) {
      game.put_back(at)
    }
  } else if copy @grab is some(held) and not held.has_moved and held.tapped is some(supply) {
    // Browsers differ in how far a finger may slide and still click, so this doesn't wait for one.
    game.add(supply)
  }

  cancel()
}

pub fn cancel() {
  game.let_go()
  if @grab is some(held) { @is_click_spent = held.has_moved or held.tapped is not none }
  @grab = none
}
