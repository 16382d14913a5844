// One try at a picture: a tower is let go, and a lemon is squeezed over it until it's dry.
import ./body { Body, tick }
import ./drips
import ./foam
import ./liquids { Liquids }
import ./mix { drops_of }
import ./pieces { Piece }
import ./stack { Spot, settle }
import ./tower { Tower }
import ./vector { Vector, xy }
import ./vessels

pub const lemon_drops = 100

// The lemon is held this far above the tallest piece.
pub const lemon_clearance = 56

// A tower finds its lean for this many ticks before the first drop.
const steadying_ticks = 150

// Once the last drop has landed, a run waits for the tower to be still, for this many ticks.
const shortest_wait = 45
const longest_wait = 300

// Two cups that lean lip to lip could pass a few drops back and forth for ever. So this many ticks
// after the lemon runs dry, whatever is still on its way misses, and falls to the table.
const longest_pour = 720

// Liquid heaps up this many drops above a brim before it breaks over, and then it drags as many
// again along with it. That's why a cup pours in gulps, and nods.
const gulp = 3.0

// How hard the lemon is squeezed, in drops a second.
pub type Pace = Int where 0 <= it <= 20

// What's going on at the top of a piece. Drops that could go either way take turns.
pub data Brim { is_pouring: Bool = false, foam: F64 = 0.0, next_side: F64 = 1.0 }

pub type Run {
  pub readonly tower: Tower,
  pub readonly liquids: Liquids,
  pub readonly lemon_at: Vector,
  pub readonly brims: List<Brim>,
  pub readonly has_begun: Bool = false,
  pub readonly ticks: Int = 0,
  top_cup: Int?,
  // This is how much of the next drop has gathered on the lemon. The first one comes at once.
  gathered: F64 = 1.0,
  dry_ticks: Int = 0,
  quiet_ticks: Int = 0,
}

pub fn Run.new(stack: [Piece]) -> Run {
  spots = settle(stack)
  liquids = Liquids(drops_of(lemon: lemon_drops), stack.map(vessels.first_contents))
  top_cup = highest_cup(spots)
  tallest = spots.filter(spot => not spot.piece.kind.hangs()).map(spot => spot.top()).max() else 0
  Run {
    tower: Tower(stack, liquids.loads()),
    liquids,
    lemon_at: xy(F64(top_cup.map(i => stack[i].x) else 0), F64(tallest + lemon_clearance)),
    brims: List.filled(stack.size, Brim {}),
    top_cup,
  }
}

// Of cups that are equally high, it's the one on the left.
fn highest_cup(spots: [Spot]) -> Int? {
  cups = List.filled_by(spots.size, i => i).filter(i => spots[i].piece.kind == :cup)
  cups.max_by(i => (spots[i].base, -spots[i].piece.x))
}

// Where each piece was built.
pub fn Run.spots(self) -> List<Spot> {
  claim result.size == @tower.bodies.size
  claim every i in 0..result.size { result[i].piece == @tower.bodies[i].piece }

  settle(@tower.bodies.map(body => body.piece))
}

// Advances by one tick.
pub fn Run.step(edit self, pace: Pace) {
  claim @liquids.whole == old @liquids.whole

  if @is_over() { return }
  if not @has_begun {
    if pace == 0 { return @steady() }

    // Every squeeze starts from the same lean, however long the tower has stood.
    while @ticks < steadying_ticks { @steady() }
    @has_begun = true
  }

  @ticks += 1
  @tower.sway(@liquids.loads())
  @aim_lemon()
  @squeeze(pace)
  for piece in 0..@tower.bodies.size { @pour(piece) }
  @move_drips()
  if @liquids.lemon.volume() == 0 { @dry_ticks += 1 }
  @quiet_ticks = if @liquids.have_landed() { @quiet_ticks + 1 } else { 0 }
}

pub fn Run.is_over(self) -> Bool {
  claim if result { @liquids.have_landed() }

  @liquids.have_landed()
    and @quiet_ticks >= (if @tower.is_still() { shortest_wait } else { longest_wait })
}

fn Run.steady(edit self) {
  if @ticks == steadying_ticks { return }
  @ticks += 1
  @tower.sway(@liquids.loads(), is_steadied: true)
  @aim_lemon()
}

// The lemon stays over the top cup's mouth as that leans.
fn Run.aim_lemon(edit self) {
  cup = @tower.bodies[@top_cup else return]
  if cup.is_standing() {
    @lemon_at.x += (cup.pose.to_scene(xy(0, cup.height())).x - @lemon_at.x) * 0.2
  }
}

fn Run.squeeze(edit self, pace: Pace) {
  if pace == 0 or @liquids.lemon.volume() == 0 { return }
  @gathered += F64(pace) * tick
  if @gathered < 1.0 { return }
  @gathered -= 1.0
  @liquids.squeeze(:falling(@lemon_at, xy(0, -160)))
}

// A piece lets out a drop on every other tick, for as long as it's too full.
fn Run.pour(edit self, piece: Int) {
  if @ticks % 2 == 1 { return }
  body = @tower.bodies[piece]
  drops = @liquids.held[piece].in_drops()
  room = vessels.room(body)
  edit brim = @brims[piece]
  limit = if brim.is_pouring { max(room - gulp, 0.0) } else { room + min(gulp, room) }
  brim.is_pouring = drops > limit
  if foam.runs_over(brim.foam, body, drops) {
    @liquids.spill(piece, foam.way_out(body, piece, brim.next_side), is_foam: true)
    brim.foam = foam.after_blob(brim.foam)
  } else if brim.is_pouring {
    @liquids.spill(piece, vessels.way_out(body, piece, brim.next_side))
  } else {
    if @quiet_ticks > 0 { brim.foam = foam.subsided(brim.foam) }
    return
  }

  brim.next_side = -brim.next_side
}

fn Run.move_drips(edit self) {
  for i in reverse 0..@liquids.drips.size {
    drip = @liquids.drips[i]
    fate = if @dry_ticks < longest_pour {
      drips.next(drip, @tower.bodies)
    } else {
      drips.miss_everything(drip, @tower.bodies)
    }

    match fate {
      :goes_on(course) => @liquids.steer(i, course)
      :lands_in(piece) => {
        edit brim = @brims[piece]
        brim.foam = foam.after_drop(brim.foam, @liquids.held[piece], drip.mix)
        @liquids.land_in(i, piece)
      }
      :lands_on_table(x) => @liquids.land_on_table(i, x)
    }
  }
}

// Squeezes the whole lemon at one pace.
pub fn play(stack: [Piece], pace: Pace) -> Run {
  require pace > 0

  var run = Run(stack)
  while not run.is_over() { run.step(pace) }
  run
}
