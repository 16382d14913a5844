// One try at a picture: a tower is let go, and a lemon is squeezed over it until it's dry.
import ./body { Body, tick }
import ./drips
import ./foam
import ./liquids { Liquids }
import ./mix { drops_of }
import ./pieces { Piece }
import ./stack { Spot, is_settled, settle }
import ./tower { Tower }
import ./vector { Vector, xy }
import ./vessels

pub const lemon_drops = 100

// The lemon is held this far above the tallest piece.
pub const lemon_clearance = 56

// No drop flies this far. The table's length only decides where the puddles lie.
const long_table = 2000

// A tower finds its lean for this many ticks before the first drop.
const steadying_ticks = 150

// Once nothing is dripping, falling or about to pour, a run waits for the tower to be still, for
// this many ticks. One that's near its tipping point can take twenty seconds to go over, and a
// pan that's wedged against something may tremble for ever.
const shortest_wait = 45
const longest_wait = 1800

// A tower has to be still for this many ticks in a row, since a swing pauses at each end.
const longest_pause = 6

// Two cups that lean lip to lip could pass a few drops back and forth for ever. So this many ticks
// after the lemon runs dry, whatever is still on its way misses, and falls to the table.
const longest_pour = 720

// Liquid heaps up this many drops above a brim before it breaks over, and then it drags as many
// again along with it. That's why a cup pours in gulps, and nods.
const gulp = 3.0

// How hard the lemon is squeezed, in drops a second.
pub type Pace = Int where 0 <= it <= 20

// What's going on at the top of a piece. Drops that could go either way take turns.
pub data Brim { is_pouring: Bool = false, foam: F64 = 0.0, next_side: F64 = 1.0 }

fn Brim.breaks_over(self, body: Body, drops: F64) -> Bool {
  room = vessels.room(body)
  drops > (if @is_pouring { max(room - gulp, 0.0) } else { room + min(gulp, room) })
}

pub type Run {
  // This is where each piece was built.
  pub readonly spots: List<Spot>,
  pub readonly tower: Tower,
  pub readonly liquids: Liquids,
  pub readonly lemon_at: Vector,
  pub readonly brims: List<Brim>,
  pub readonly has_begun: Bool = false,
  pub readonly ticks: Int = 0,
  top_cup: Int?,
  // This is how much of the next drop has gathered on the lemon. The first one comes at once.
  gathered: F64 = 1.0,
  dry_ticks: Int = 0,
  quiet_ticks: Int = 0,
  still_ticks: Int = 0,
}
  claim is_settled(@spots)
  claim @tower.bodies.size == @spots.size
  claim every i in 0..@spots.size { @tower.bodies[i].piece == @spots[i].piece }

pub fn Run.new(stack: [Piece], reach: Int = long_table) -> Run {
  claim result.is_of(stack) and result.is_fresh()

  spots = settle(stack)
  liquids = Liquids(drops_of(lemon: lemon_drops), stack.map(vessels.first_contents), reach)
  top_cup = highest_cup(spots)
  tallest = spots.filter(spot => not spot.piece.kind.hangs()).map(spot => spot.top()).max() else 0
  Run {
    spots,
    tower: Tower(stack, liquids.loads()),
    liquids,
    lemon_at: xy(F64(top_cup.map(i => stack[i].x) else 0), F64(tallest + lemon_clearance)),
    brims: List.filled(stack.size, Brim {}),
    top_cup,
  }
}

pub spec fn Run.is_of(self, stack: [Piece]) -> Bool {
  @spots.size == stack.size and every i in 0..stack.size { @spots[i].piece == stack[i] }
}

// The lemon is whole, nothing is spilled, and each piece is upright and as it came from the tray.
pub spec fn Run.is_fresh(self) -> Bool {
  not @has_begun
    and @ticks == 0
    and @liquids.lemon == drops_of(lemon: lemon_drops)
    and @liquids.drips.is_empty()
    and @liquids.puddles.is_empty()
    and (every brim in @brims { brim == Brim {} })
    and (every body in @tower.bodies { body.is_untouched() })
    and every i, spot in @spots { @liquids.held.get(i) == vessels.first_contents(spot.piece) }
}

// Of cups that are equally high, it's the one on the left.
fn highest_cup(spots: [Spot]) -> Int? {
  cups = List.filled_by(spots.size, i => i).filter(i => spots[i].piece.kind == :cup)
  cups.max_by(i => (spots[i].base, -spots[i].piece.x))
}

// Advances by one tick.
pub fn Run.step(edit self, pace: Pace) {
  claim @liquids.whole == old @liquids.whole
  claim @spots == old @spots

  // The tower feels all the liquid where it is now, and none moves without the tower swaying.
  claim before Tower.sway(_, loads, _) { (old @liquids).weigh_as(loads) }
  claim identical(@liquids, old @liquids) or Tower.sway called

  if @is_over() { return }
  if not @has_begun {
    if pace == 0 { return @steady() }

    // Every squeeze starts from the same lean, however long the tower has stood.
    while @ticks < steadying_ticks { @steady() }
    @has_begun = true
  }

  @advance(pace)
}

fn Run.advance(edit self, pace: Pace) {
  claim @liquids.whole == old @liquids.whole

  @ticks += 1
  @tower.sway(@liquids.loads())
  @aim_lemon()
  @squeeze(pace)
  for piece in 0..@tower.bodies.size { @pour(piece) }
  @move_drips()
  if @liquids.lemon.volume() == 0 { @dry_ticks += 1 }
  @quiet_ticks = if @is_quiet() { @quiet_ticks + 1 } else { 0 }
  @still_ticks = if @quiet_ticks > 0 and @tower.is_still() { @still_ticks + 1 } else { 0 }
}

pub fn Run.is_over(self) -> Bool {
  claim if result { @liquids.have_landed() }

  // The scene doesn't freeze with a piece in the air, or with one that's due to pour.
  claim if result { @tower.is_all_at_rest() }
  claim if result {
    every piece in 0..@tower.bodies.size { @keeps_its_liquid(piece) }
  }

  // Whatever the rule for pouring is, liquid is only left in a sponge or a vessel that's standing.
  claim if result {
    every piece in 0..@tower.bodies.size { @is_dry_or_can_hold(piece) }
  }

  wait = if @still_ticks >= longest_pause { shortest_wait } else { longest_wait }
  @quiet_ticks >= wait and @is_quiet()
}

spec fn Run.keeps_its_liquid(self, piece: Int) -> Bool {
  @is_about_to_pour(piece) returns _ and not @is_about_to_pour(piece)
}

spec fn Run.is_dry_or_can_hold(self, piece: Int) -> Bool {
  body = @tower.bodies.get(piece) else return false
  contents = @liquids.held.get(piece) else return false
  contents.volume() == 0
    or body.piece.kind is :sponge
    or (body.piece.kind is :cup | :spoon | :teapot and body.footing is :standing)
}

fn Run.is_quiet(self) -> Bool {
  claim if result { @liquids.have_landed() and @tower.is_all_at_rest() }
  claim if result {
    every piece in 0..@tower.bodies.size { @keeps_its_liquid(piece) and @is_dry_or_can_hold(piece) }
  }

  if not @liquids.have_landed() or @tower.is_falling() { return false }
  for piece in 0..@tower.bodies.size {
    if @is_about_to_pour(piece) { return false }
  }

  true
}

fn Run.is_about_to_pour(self, piece: Int) -> Bool {
  claim result or @is_dry_or_can_hold(piece)

  (body, brim, drops) = (@tower.bodies[piece], @brims[piece], @liquids.held[piece].in_drops())
  brim.breaks_over(body, drops) or foam.runs_over(brim.foam, body, drops)
}

fn Run.steady(edit self) {
  if @ticks == steadying_ticks { return }
  @ticks += 1
  @tower.sway(@liquids.loads(), is_steadied: true)
  @aim_lemon()
}

// The lemon stays over the top cup's mouth as that leans.
fn Run.aim_lemon(edit self) {
  cup = @tower.bodies[@top_cup else return]
  if cup.is_standing() {
    @lemon_at.x += (cup.pose.to_scene(xy(0, cup.height())).x - @lemon_at.x) * 0.2
  }
}

fn Run.squeeze(edit self, pace: Pace) {
  if pace == 0 or @liquids.lemon.volume() == 0 { return }
  @gathered += F64(pace) * tick
  if @gathered < 1.0 { return }
  @gathered -= 1.0
  @liquids.squeeze(:falling(@lemon_at, xy(0, -160)))
}

// A piece lets out a drop on every other tick, for as long as it's too full.
fn Run.pour(edit self, piece: Int) {
  if @ticks % 2 == 1 { return }
  body = @tower.bodies[piece]
  drops = @liquids.held[piece].in_drops()
  edit brim = @brims[piece]
  brim.is_pouring = brim.breaks_over(body, drops)
  if foam.runs_over(brim.foam, body, drops) {
    @liquids.spill(piece, foam.way_out(body, piece, brim.next_side), is_foam: true)
    brim.foam = foam.after_blob(brim.foam)
  } else if brim.is_pouring {
    @liquids.spill(piece, vessels.way_out(body, piece, brim.next_side))
  } else {
    if @quiet_ticks > 0 { brim.foam = foam.subsided(brim.foam) }
    return
  }

  brim.next_side = -brim.next_side
}

fn Run.move_drips(edit self) {
  for i in reverse 0..@liquids.drips.size {
    drip = @liquids.drips[i]
    fate = if @dry_ticks < longest_pour {
      drips.next(drip, @tower.bodies)
    } else {
      drips.miss_everything(drip, @tower.bodies)
    }

    match fate {
      :goes_on(course) => @liquids.steer(i, course)
      :lands_in(piece) => {
        edit brim = @brims[piece]
        brim.foam = foam.after_drop(brim.foam, @liquids.held[piece], drip.mix)
        @liquids.land_in(i, piece)
      }
      :lands_on_table(x) => @liquids.land_on_table(i, x)
    }
  }
}

// Squeezes the whole lemon at one pace.
pub fn play(stack: [Piece], pace: Pace) -> Run {
  require pace > 0

  var run = Run(stack)
  while not run.is_over() { run.step(pace) }
  run
}
