// A perfectly straight tower gets you nowhere. These tests try hard to win with one.
import random
import ./build { is_allowed, left_over }
import ./our_pictures { pictures }
import ./picture { Goal, Picture, leeway }
import ./pieces { Kind, Piece, notch, overlap }
import ./run { Run, play }
import ./stack { Spot, put, settle }

// Each piece is on the table, or wholly on a jar or a book, or in the very middle of its support.
fn is_straight(stack: [Piece]) -> Bool {
  settle(stack).all(spot => {
    under = stack[spot.support else return true]
    spot.piece.kind.is_fixture()
      or spot.piece.x == under.x
      or (under.kind is :jar | :book and overlap(spot.piece, under) == spot.piece.kind.width)
  })
}

// Puts a piece down as near to `x` as keeps the tower straight, if the picture allows that.
fn put_straight(edit stack: List<Piece>, piece: Piece, height: Int, picture: Picture) {
  var placed = put(stack, piece, height)
  if not is_straight(placed.stack) and settle(placed.stack)[placed.at].support is some(under) {
    placed = put(stack, Piece { ..piece, x: placed.stack[under].x }, height)
  }

  if is_straight(placed.stack) and is_allowed(placed.stack, picture) { stack = placed.stack }
}

fn spare_prop(stack: [Piece], x: Int, picture: Picture, edit rng: random.Rng) -> Piece? {
  spare = picture.solution.filter(piece => {
    piece.kind != :cup and left_over(:piece(piece.kind), picture, stack) > 0
  })

  if spare.is_empty() { return none }
  kind = spare[rng.below(spare.size)].kind
  Piece { kind, x, is_turned: kind.can_turn() and rng.below(2) == 0 }
}

// Stacks things up until they reach a cup of the picture, and puts a cup on them.
fn build_up_to(edit stack: List<Piece>, goal: Goal, picture: Picture, edit rng: random.Rng) {
  cup = Piece { kind: :cup, x: goal.x - leeway + notch * rng.below(2 * leeway / notch + 1) }
  height = goal.base + leeway
  for _ in 0..6 {
    placed = put(stack, cup, height)
    if settle(placed.stack)[placed.at].base >= goal.base - rng.below(leeway + 1) { break }
    put_straight(
      edit stack,
      spare_prop(stack, cup.x, picture, edit rng) else break,
      height,
      picture,
    )
  }

  put_straight(edit stack, cup, height, picture)
}

// A straight tower with as many of its cups in their places as luck allows.
fn straight_tower(picture: Picture, edit rng: random.Rng) -> List<Piece> {
  var stack = picture.fixtures()
  for goal in picture.goals.sorted_by(goal => goal.base) {
    build_up_to(edit stack, goal, picture, edit rng)
  }

  for _ in 0..rng.below(4) {
    prop = spare_prop(stack, notch * (rng.below(101) - 50), picture, edit rng) else break
    put_straight(edit stack, prop, picture.ceiling, picture)
  }

  vessels = List.filled_by(stack.size, i => i).filter(i => stack[i].kind.is_vessel())
  if left_over(:soda, picture, stack) > 0 {
    stack[vessels[rng.below(vessels.size)]].has_soda = true
  }

  stack
}

fn has_every_cup(stack: [Piece], picture: Picture) -> Bool {
  spots = settle(stack)
  picture.goals.all(goal => goal.cup_among(spots) is not none)
}

// Straight towers that have a cup in each of the picture's places, so only the colors can be wrong.
fn contenders(picture: Picture, edit rng: random.Rng) -> List<List<Piece>> {
  var found = List<List<Piece>>()
  for _ in 0..2000 {
    stack = straight_tower(picture, edit rng)
    if has_every_cup(stack, picture) { found.push(stack) }
    if found.size == 100 { break }
  }

  found
}

// No straight tower has been found that even gets these pictures' cups into their places.
const out_of_reach: List<Text> = ["See-Saw", "Soggy Sponge", "The Leaning Pink Tower"]

test "no picture is won by a straight tower" {
  set_time_limit(120s)
  picture = each(pictures)
  var rng = random.new(1)
  towers = contenders(picture, edit rng)
  expect towers.size == (if out_of_reach.has(picture.title) { 0 } else { 100 })
  expect towers.filter(stack => picture.is_matched_by(play(stack, 1 + rng.below(20)))) == []
}

test "foam doesn't win the picture that brings in soda for a straight tower" {
  cup = Piece { kind: :cup, x: 0 }
  stack = [Piece { ..cup, x: -72 }, Piece { ..cup, x: 72 }, cup, Piece { ..cup, has_soda: true }]
  expect is_straight(stack) and is_allowed(stack, pictures[6])
  expect not pictures[6].is_matched_by(play(stack, 10))
}

// Drops that run down a cup's side have weight, so even a straight column trembles a little.
fn ever_leans(stack: [Piece]) -> Bool {
  var run = Run(stack)
  while not run.is_over() {
    run.step(20)
    if run.tower.bodies.any(body => body.pose.angle.abs() >= 0.05) { return true }
  }

  false
}

test "each picture's own solution is built crooked, and leans" {
  solution = pictures[each(0..pictures.size)].solution
  expect not is_straight(solution) and ever_leans(solution)
}

test "a column of six can buckle under the lemon's weight" {
  stack = List.filled_by(6, i => Piece { kind: if i % 2 == 0 { :cork } else { :cup }, x: 0 })
  expect ever_leans(stack) and not ever_leans(stack[1..])
}

type Place = Int where -3 <= it <= 3
data Layer { place: Place, is_cup: Bool }
type Layers = List<Layer> where it.size <= 12

test "unless a tall column buckles, lemon gets no further than the highest cup" (layers: Layers) {
  // Neighboring cups touch, which is their best chance of catching an overflow.
  stack = layers.map(layer => Piece {
    kind: if layer.is_cup { :cup } else { :cork },
    x: Kind.cup.width * layer.place,
  })

  if ever_leans(stack) {
    expect stack.any(piece => stack.count(other => other.x == piece.x) >= 6)
    return
  }

  // The lemon is over the highest cup, and a cork on that cup keeps it out.
  (run, spots) = (play(stack, 20), settle(stack))
  cups = List.filled_by(stack.size, i => i).filter(i => stack[i].kind == :cup)
  highest = cups.max_by(i => (spots[i].base, -stack[i].x))
  for cup in cups {
    is_open = spots.all(spot => spot.support != cup)
    expect (run.liquids.held[cup].lemon > 0) == (cup == highest and is_open)
  }
}
