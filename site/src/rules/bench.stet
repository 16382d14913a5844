// The tower that a player is working on, and the try that's under way on it.
import extra/undo
import ./build { Supply, is_allowed }
import ./picture { Picture }
import ./pieces { Piece, notch }
import ./run { Pace, Run }
import ./stack { Placed }

pub type Bench {
  pub readonly picture: Picture,
  pub readonly stack: List<Piece>,
  pub readonly run: Run,
  pub readonly selected: Int? = none,
  history: undo.History<List<Piece>>,
  // The picture is on the first of these tables that holds the stack.
  ceilings: List<Int>,
}
  claim is_allowed(@stack, @picture)
  claim @ceilings.has(@picture.ceiling)
  claim every i, ceiling in @ceilings {
    @ceilings[..=i].has(@picture.ceiling) or not is_allowed(@stack, @picture.under(ceiling))
  }
  claim @run.is_of(@stack)

  // Whatever is spilled lies on the part of the table that the player sees.
  claim @run.liquids.reach == @picture.reach()
  claim every puddle in @run.liquids.puddles { puddle.is_within(@picture.reach()) }

// Starts from a stack that was saved, or from a clear table if that stack isn't allowed. One that's
// too large for the picture's table borrows one of the `spare_ceilings`, for as long as it needs
// to.
pub fn Bench.new(picture: Picture, saved: [Piece], spare_ceilings: [Int] = []) -> Bench {
  require is_allowed(picture.fixtures(), picture)

  claim result.run.is_fresh()
  claim result.picture == picture.under(result.picture.ceiling)
  claim if is_allowed(saved, picture) { result.stack == saved and result.picture == picture }
  claim if spare_ceilings.is_empty() { result.picture == picture }

  // A tower isn't lost for want of room, if any of the tables has it.
  claim every ceiling in spare_ceilings {
    if is_allowed(saved, picture.under(ceiling)) { result.stack == saved }
  }

  var bench = Bench {
    picture,
    stack: picture.fixtures(),
    run: Run(picture.fixtures(), reach: picture.reach()),
    history: undo.History<List<Piece>>.new(),
    ceilings: [picture.ceiling] + spare_ceilings,
  }

  _ = bench.set_stack(saved)
  bench
}

// Every change to the stack comes through here. It starts the try afresh.
fn Bench.set_stack(edit self, stack: [Piece]) -> Bool {
  claim if result { is_allowed(@stack, @picture) } else { identical(self, old self) }
  claim result == any ceiling in old @ceilings { is_allowed(stack, (old @picture).under(ceiling)) }
  claim if result { @stack == stack and @run.is_fresh() }
  claim @picture == (old @picture).under(@picture.ceiling) and @ceilings == old @ceilings

  ceiling = @ceilings.first_where(it => is_allowed(stack, @picture.under(it))) else return false
  @picture.ceiling = ceiling
  @stack = stack
  @selected = none
  @run = Run(stack, reach: @picture.reach())
  true
}

// Returns false, and changes nothing, if the change isn't allowed.
fn Bench.change(edit self, stack: [Piece]) -> ignorable Bool {
  claim result == is_allowed(stack, old @picture)
  claim if result { @stack == stack and @run.is_fresh() } else { identical(self, old self) }

  before = copy @stack
  if not is_allowed(stack, @picture) or not @set_stack(stack) { return false }
  if @stack != before { @history.record(before) }
  true
}

pub fn Bench.place(edit self, placed: Placed?) -> Bool {
  claim if result { @run.is_fresh() } else { identical(self, old self) }

  wanted = placed else return false
  if not @change(wanted.stack) { return false }
  @selected = wanted.at
  true
}

pub fn Bench.retry(edit self) {
  claim @stack == old @stack and @run.is_fresh()

  @run = Run(@stack, reach: @picture.reach())
}

pub fn Bench.step(edit self, pace: Pace) { @run.step(pace) }
pub fn Bench.select(edit self, at: Int?) { @selected = at }
pub fn Bench.can_undo(self) -> Bool { @history.can_undo() }
pub fn Bench.is_clear(self) -> Bool { @stack.all(piece => piece.kind.is_fixture()) }
pub fn Bench.selected_piece(self) -> Piece? { @stack[try @selected] }

pub fn Bench.put_back(edit self, at: Int) {
  claim @stack == old @stack or @run.is_fresh()

  @change(build.without(@stack, at))
}

pub fn Bench.clear(edit self) {
  claim @stack == old @stack or @run.is_fresh()

  @change(@picture.fixtures())
}

pub fn Bench.build_solution(edit self) {
  claim @stack == old @stack or @run.is_fresh()

  @change(copy @picture.solution)
}

pub fn Bench.undo(edit self) {
  claim @stack == old @stack or @run.is_fresh()

  var stack = copy @stack
  if @history.undo(edit stack) { _ = @set_stack(stack) }
}

// Selects the next piece that can be moved, going round to the first after the last.
pub fn Bench.select_next(edit self) {
  movable = List.filled_by(@stack.size, i => i).filter(i => not @stack[i].kind.is_fixture())
  current = @selected else -1
  @selected = movable.min_by(i => (i <= current, i))
}

// Takes something from the tray. Soda goes into the selected piece.
pub fn Bench.add(edit self, supply: Supply) -> Bool {
  claim if result { @run.is_fresh() } else { identical(self, old self) }

  match supply {
    :piece(kind) => @place(build.added(@stack, kind, @picture))
    :soda => @adjust(:add_soda)
  }
}

pub type Adjustment =
  | left
  | right
  | far_left
  | far_right
  | up
  | down
  | turn
  | add_soda
  | remove_soda

// Adjusts the selected piece.
pub fn Bench.adjust(edit self, adjustment: Adjustment) -> Bool {
  claim if result { @run.is_fresh() } else { identical(self, old self) }

  // These are the towers that a homemade picture is checked against.
  claim if result and adjustment is :left | :right and old @selected is some(picked) {
    @stack == build.slid(old @stack, picked, if adjustment == :left { -4 } else { 4 }).stack
  }

  at = @selected else return false
  piece = copy @stack[at]
  placed: Placed? = match adjustment {
    :left => build.slid(@stack, at, -notch)
    :right => build.slid(@stack, at, notch)
    :far_left => build.slid(@stack, at, -6 * notch)
    :far_right => build.slid(@stack, at, 6 * notch)
    :up => build.restacked(@stack, at, true)
    :down => build.restacked(@stack, at, false)
    :turn => build.replaced(@stack, at, Piece {
      ..piece,
      is_turned: piece.kind.can_turn() and not piece.is_turned,
    })
    :add_soda => build.replaced(@stack, at, Piece { ..piece, has_soda: true })
    :remove_soda => build.replaced(@stack, at, Piece { ..piece, has_soda: false })
  }

  @place(placed)
}
