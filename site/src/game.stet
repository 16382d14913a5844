// The picture that's up, the tower that's being built for it, and the squeeze.
import ./homemade
import ./progress
import ./rules/bench { Adjustment, Bench }
import ./rules/body { tick }
import ./rules/build { Supply }
import ./rules/pages { Page, our_pages }
import ./rules/run { Pace }
import ./rules/stack { Placed }
import ./rules/tables

const no_room = "That won't fit there."
const no_vessel = "Soda goes in a cup, a spoon or a teapot. Drag it to one, or pick one first."

pub live pages = our_pages + homemade.pages

pub var page = @pages.first_where(it => it.id == progress.last_open()) else our_pages[0]
pub var bench = bench_for(@page)
pub var pace: Pace = 10
pub var is_squeezing = false
pub var is_peeking = false

// The other pages' benches are kept for their Undo.
var put_aside = Map<Text, Bench>()

// This says why the last change was refused, for a few seconds.
pub var complaint: Text? = none

// These time the drawing's flourishes, and the rules never see them.
pub var seconds_since_filled = 0.0
pub var seconds_since_won = 0.0

pub live is_won = @bench.picture.is_matched_by(@bench.run)
pub live is_dry = @bench.run.liquids.lemon.volume() == 0

live position = @pages.find_where(it => it.id == @page.id)
pub live next_page = if @position is some(at) { @pages.get(at + 1) } else { none }

// Every homemade picture once had the great table, so its saved tower may not fit its own.
fn bench_for(shown: Page) -> Bench {
  spare_ceilings: List<Int> = if shown.is_homemade() {
    tables.larger_than(shown.picture.ceiling)
  } else {
    []
  }

  Bench(shown.picture, progress.tower_for(shown.id), spare_ceilings: spare_ceilings)
}

pub fn turn_to(wanted: Page) {
  claim progress.note_tower never called
    and progress.note_solved never called
    and progress.forget never called

  @put_aside[@page.id] = @bench
  @page = wanted
  @bench = @put_aside.swap_remove(wanted.id) else bench_for(wanted)
  catch_up()
  select(none)
  @is_peeking = false
  @complaint = none
  retry()
  progress.note_open(wanted.id)
}

// Turns this many pages forward or back, going round at the ends.
pub fn turn_by(count: Int) {
  turn_to(@pages[((@position else return) + count).floor_mod(@pages.size)])
}

task leave_a_picture_that_is_taken_down {
  run while @position is none

  turn_to(our_pages.last() else panic("the blank page is the last of ours"))
}

live saved_tower = progress.tower_for(@page.id)

task follow_other_tabs {
  restart on @saved_tower

  catch_up()
}

// Another tab's tower takes the place of this one and its Undo, either of which would overwrite it.
fn catch_up() {
  saved = bench_for(@page)
  if saved.stack != @bench.stack { @bench = saved }
}

task celebrate {
  run while @is_won

  progress.note_solved(@page.id)
}

task keep_time {
  var last_frame = await Window.next_frame(), owed = 0.0
  loop {
    now = await Window.next_frame()

    // A hidden tab gets no frames, so a long gap counts as a short one.
    owed += min(now - last_frame, 250.0) / 1000.0
    last_frame = now
    while owed >= tick {
      owed -= tick
      advance()
    }
  }
}

fn advance() {
  @bench.step(if @is_squeezing { @pace } else { 0 })
  if @is_dry { @is_squeezing = false }
  @seconds_since_filled += tick
  @seconds_since_won = if @is_won { @seconds_since_won + tick } else { 0.0 }
}

// A button or a key that's let go in another window is never reported.
task let_go_on_leaving {
  loop {
    await Window.wait_for(["blur"])
    let_go()
  }
}

pub fn squeeze() {
  @is_squeezing = not @is_dry
  @complaint = none
  select(none)
}

pub fn let_go() { @is_squeezing = false }
pub fn set_pace(drops_a_second: Pace) { @pace = drops_a_second }

pub fn retry() {
  let_go()
  @bench.retry()
  @seconds_since_filled = 0.0
}

pub fn select(at: Int?) { @bench.select(at) }

pub fn select_next() { @bench.select_next() }

pub fn add(supply: Supply) {
  after_change(@bench.add(supply), if supply is :soda { no_vessel } else { no_room })
}

pub fn place(placed: Placed?, is_soda: Bool) {
  after_change(@bench.place(placed), if is_soda { no_vessel } else { no_room })
}

pub fn adjust(adjustment: Adjustment) { after_change(@bench.adjust(adjustment), no_room) }

pub fn put_back(at: Int) {
  @bench.put_back(at)
  tower_changed()
}

pub fn put_back_selected() { put_back(@bench.selected else return) }

pub fn undo() {
  @bench.undo()
  tower_changed()
}

pub fn clear() {
  @bench.clear()
  tower_changed()
}

pub fn toggle_peek() {
  @is_peeking = not @is_peeking and not @bench.picture.is_blank()
}

pub fn build_solution() {
  @bench.build_solution()
  @is_peeking = false
  @seconds_since_filled = 0.0
  tower_changed()
}

fn after_change(was_made: Bool, excuse: Str) {
  if was_made { tower_changed() } else { complain(excuse) }
}

fn tower_changed() {
  let_go()
  @complaint = none
  progress.note_tower(@page.id, copy @bench.stack)
}

action complain(words: Text) {
  restart if running

  @complaint = words
  await sleep(4s)
  @complaint = none
}
