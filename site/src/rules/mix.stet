// What a liquid is made of, and the color that follows from that.

// Liquid is counted in whole parts, so that none is ever lost to rounding. A part weighs the same
// whatever it's made of.
pub const parts_per_drop = 1000

// One part of baking soda cancels this many parts of lemon.
const soda_strength = 10

// Juice changes color once the lemon or soda that's left over comes to this share of it.
const turning_percent = 6

pub type Parts = Int where it >= 0

// Lemon and soda that have canceled each other are still counted, since they still take up room.
pub data Mix { juice: Parts = 0, lemon: Parts = 0, soda: Parts = 0 }

pub table Hue | label: Str {
  pink        | "pink"
  purple      | "purple"
  blue_green  | "blue-green"
  plain       | "out of juice"
}

pub fn drops_of(juice: Parts = 0, lemon: Parts = 0, soda: Parts = 0) -> Mix {
  Mix { juice: juice * parts_per_drop, lemon: lemon * parts_per_drop, soda: soda * parts_per_drop }
}

pub fn Mix.volume(self) -> Int { @juice + @lemon + @soda }

pub fn Mix.in_drops(self) -> F64 { F64(@volume()) / parts_per_drop }

pub fn Mix.plus(self, other: Mix) -> Mix {
  Mix { juice: @juice + other.juice, lemon: @lemon + other.lemon, soda: @soda + other.soda }
}

// Takes out a well-stirred drop, or all that's left if that's less.
pub fn Mix.take_drop(edit self) -> Mix {
  claim result.juice + @juice == old @juice
  claim result.lemon + @lemon == old @lemon
  claim result.soda + @soda == old @soda
  claim result.is_a_drop_of(old self)

  volume = @volume()
  if volume <= parts_per_drop { return replace(edit self, Mix {}) }
  drop = Mix {
    juice: share(@juice, volume),
    lemon: share(@lemon, volume),
    soda: share(@soda, volume),
  }

  self = Mix { juice: @juice - drop.juice, lemon: @lemon - drop.lemon, soda: @soda - drop.soda }
  drop
}

fn share(ingredient: Parts, volume: Int) -> Int { ingredient * parts_per_drop / volume }

pub spec fn Mix.is_a_drop_of(self, source: Mix) -> Bool {
  whole = source.juice + source.lemon + source.soda
  if whole <= parts_per_drop { return self == source }
  is_fair_share(@juice, source.juice, whole)
    and is_fair_share(@lemon, source.lemon, whole)
    and is_fair_share(@soda, source.soda, whole)
}

// A drop has the same share of an ingredient as the whole did, to within one part.
spec fn is_fair_share(in_drop: Int, in_whole: Int, whole: Int) -> Bool {
  in_drop * whole <= in_whole * parts_per_drop < (in_drop + 1) * whole
}

// The lemon that no soda has canceled. It's negative if there's soda to spare.
fn Mix.sourness(self) -> Int { @lemon - soda_strength * @soda }

pub fn Mix.hue(self) -> Hue {
  // Nothing turns without the ingredient that turns it, and only cabbage juice turns at all.
  claim if result == :pink { @lemon > soda_strength * @soda }
  claim if result == :blue_green { soda_strength * @soda > @lemon }
  claim if @juice > 0 and @lemon == soda_strength * @soda { result == :purple }
  claim (result == :plain) == (@juice == 0)

  // A good splash of either always shows.
  claim if @soda == 0 and 0 < @juice <= 10 * @lemon { result == :pink }
  claim if @lemon == 0 and 0 < @juice <= 100 * @soda { result == :blue_green }

  // Where the two have met, whichever is left over shows once it's a tenth of the whole.
  spec spare_lemon = @lemon - soda_strength * @soda
  spec whole = @juice + @lemon + @soda
  claim if @juice > 0 and 10 * spare_lemon >= whole { result == :pink }
  claim if @juice > 0 and -10 * spare_lemon >= whole { result == :blue_green }

  if @juice == 0 { return :plain }
  if 100 * @sourness() >= turning_percent * @volume() { return :pink }
  if -100 * @sourness() >= turning_percent * @volume() { return :blue_green }
  :purple
}

// How far the color has gone: 0 is pure purple, 1 is just pink and -1 is just blue-green.
pub fn Mix.blush(self) -> F64 {
  if @volume() == 0 { return 0.0 }
  F64(100 * @sourness()) / F64(turning_percent * @volume())
}

// The parts of lemon that meet soda for the first time when two mixes are put together.
pub fn fizz(a: Mix, b: Mix) -> Int {
  claim result >= 0
  claim if a.soda + b.soda == 0 or a.lemon + b.lemon == 0 { result == 0 }
  claim if a.hue() == :blue_green and b.hue() == :pink { result > 0 }

  a.plus(b).canceled() - a.canceled() - b.canceled()
}

fn Mix.canceled(self) -> Int { min(@lemon, soda_strength * @soda) }

pub proof fn mixing_springs_no_surprises(a: Mix, b: Mix) {
  // Two liquids of one color make that color.
  claim if a.hue() == b.hue() { a.plus(b).hue() == a.hue() }

  // More lemon never takes the pink away, and more soda never takes the blue-green away.
  claim if a.hue() == :pink and b.volume() == b.lemon { a.plus(b).hue() == :pink }
  claim if a.hue() == :blue_green and b.volume() == b.soda { a.plus(b).hue() == :blue_green }
}
