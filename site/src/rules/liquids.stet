// The account of where every drop is. Only this file can move liquid, and it can't make or lose
// any.
import ./mix { Mix }
import ./vector { Vector }

// A falling drop is at a point of the scene, and a trickling one is at a point of its piece.
pub type Course = falling(at: Vector, velocity: Vector) | trickling(piece: Int, at: Vector)

pub data Drip { mix: Mix, course: Course, is_foam: Bool = false }
pub data Puddle { x: Int, mix: Mix }

// How far a puddle spreads on each side of its middle.
pub fn Puddle.radius(self) -> Int { 5 + (8.0 * @mix.in_drops().sqrt()).to_int_clamped(0, 1000) }

fn Puddle.touches(self, other: Puddle) -> Bool {
  (@x - other.x).abs() <= @radius() + other.radius()
}

// Two puddles run together around their center of weight.
fn Puddle.joined(self, other: Puddle) -> Puddle {
  mix = @mix.plus(other.mix)
  center = F64(@x) + F64(other.x - @x) * other.mix.in_drops() / mix.in_drops()
  Puddle { x: center.round().to_int_clamped(min(@x, other.x), max(@x, other.x)), mix }
}

spec fn are_all_apart(puddles: [Puddle]) -> Bool {
  every i, a in puddles {
    every j, b in puddles { i == j or a.is_apart_from(b) }
  }
}

spec fn Puddle.is_apart_from(self, other: Puddle) -> Bool {
  @x + @radius() < other.x - other.radius() or other.x + other.radius() < @x - @radius()
}

pub spec fn Puddle.is_within(self, reach: Int) -> Bool { -reach <= @x <= reach }

// `held` has what's in each piece, and `whole` is all that there was at the start. The table goes
// as far as `reach` on each side of its middle.
pub type Liquids {
  pub readonly reach: Int,
  pub readonly whole: Mix,
  pub readonly lemon: Mix,
  pub readonly held: List<Mix>,
  pub readonly drips: List<Drip> = [],
  pub readonly puddles: List<Puddle> = [],
}
  claim @whole.juice
    == @lemon.juice
      + @held.sum(mix => mix.juice)
      + @drips.sum(drip => drip.mix.juice)
      + @puddles.sum(puddle => puddle.mix.juice)
  claim @whole.lemon
    == @lemon.lemon
      + @held.sum(mix => mix.lemon)
      + @drips.sum(drip => drip.mix.lemon)
      + @puddles.sum(puddle => puddle.mix.lemon)
  claim @whole.soda
    == @lemon.soda
      + @held.sum(mix => mix.soda)
      + @drips.sum(drip => drip.mix.soda)
      + @puddles.sum(puddle => puddle.mix.soda)
  claim every puddle in @puddles { puddle.is_within(@reach) }

  // Liquids that meet on the table are one mix, and so one color.
  claim are_all_apart(@puddles)

pub fn Liquids.new(lemon: Mix, take held: List<Mix>, reach: Int) -> Liquids {
  whole = Mix {
    juice: lemon.juice + held.sum(mix => mix.juice),
    lemon: lemon.lemon + held.sum(mix => mix.lemon),
    soda: lemon.soda + held.sum(mix => mix.soda),
  }

  Liquids { reach, whole, lemon, held }
}

// Lets one drop out of the lemon.
pub fn Liquids.squeeze(edit self, course: Course) {
  claim @whole == old @whole and @held == old @held
  claim @drips.last() is some(drip) and drip.mix.is_a_drop_of(old @lemon)

  @drips.push(Drip { mix: @lemon.take_drop(), course })
}

// Lets one drop out of a piece.
pub fn Liquids.spill(edit self, piece: Int, course: Course, is_foam: Bool = false) {
  claim @whole == old @whole
  claim every other in 0..@held.size { other == piece or @held[other] == (old @held)[other] }
  claim @drips.last() is some(drip) and drip.mix.is_a_drop_of(old @held[piece])

  @drips.push(Drip { mix: @held[piece].take_drop(), course, is_foam })
}

pub fn Liquids.steer(edit self, drip: Int, course: Course) {
  claim @whole == old @whole and @held == old @held
  claim @drips.size == old @drips.size
  claim every i in 0..@drips.size { @drips[i].mix == (old @drips)[i].mix }

  @drips[drip].course = course
}

// Stirs a drip into a piece. The last drip takes its place in the list.
pub fn Liquids.land_in(edit self, drip: Int, piece: Int) {
  claim @whole == old @whole
  claim @held[piece] == old @held[piece].plus(@drips[drip].mix)
  claim every other in 0..@held.size { other == piece or @held[other] == (old @held)[other] }

  landed = @drips.swap_remove(drip)
  @held[piece] = @held[piece].plus(landed.mix)
}

// Lands a drip at `x`, and runs together all the puddles that then touch. A drip that has flown
// past the edge runs back in. The last drip takes its place in the list.
pub fn Liquids.land_on_table(edit self, drip: Int, x: F64) {
  claim @whole == old @whole and @held == old @held

  landed = @drips.swap_remove(drip)
  var pool = Puddle { x: x.round().to_int_clamped(-@reach, @reach), mix: landed.mix }
  while @puddles.find_where(puddle => puddle.touches(pool)) is some(near) {
    invariant are_all_apart(@puddles)

    pool = pool.joined(@puddles.swap_remove(near))
  }

  @puddles.push(pool)
}

// Whether the lemon is dry and nothing is on its way anywhere.
pub fn Liquids.have_landed(self) -> Bool {
  claim if result {
    @whole.juice == @held.sum(mix => mix.juice) + @puddles.sum(puddle => puddle.mix.juice)
      and @whole.lemon == @held.sum(mix => mix.lemon) + @puddles.sum(puddle => puddle.mix.lemon)
      and @whole.soda == @held.sum(mix => mix.soda) + @puddles.sum(puddle => puddle.mix.soda)
  }

  @lemon.volume() == 0 and @drips.is_empty()
}

// Some liquid that weighs on a piece. `at` is a point of that piece, or none for what's inside it.
pub data Load { piece: Int, parts: Int, at: Vector? = none }

pub fn Liquids.loads(self) -> List<Load> {
  claim @weigh_as(result)

  var loads = List<Load>()
  for piece, contents in @held { loads.push(Load { piece, parts: contents.volume() }) }
  for drip in @drips {
    if drip.course is :trickling(piece, at) {
      loads.push(Load { piece, parts: drip.mix.volume(), at })
    }
  }

  loads
}

// The loads on each piece are exactly the liquid that's in it or running over it.
pub spec fn Liquids.weigh_as(self, loads: [Load]) -> Bool {
  every piece in 0..@held.size { loads.sum(load => load.parts_on(piece)) == @parts_on(piece) }
}

spec fn Liquids.parts_on(self, piece: Int) -> Int {
  inside = @held.get(piece) else return 0
  inside.juice + inside.lemon + inside.soda + @drips.sum(drip => drip.parts_on(piece))
}

pub spec fn Load.parts_on(self, piece: Int) -> Int {
  if @piece == piece { @parts } else { 0 }
}

spec fn Drip.parts_on(self, piece: Int) -> Int {
  if @course is :trickling(under, _) and under == piece {
    @mix.juice + @mix.lemon + @mix.soda
  } else {
    0
  }
}
