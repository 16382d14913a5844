// Foam is the gas that lemon and soda make. It weighs nothing, but it takes up room, and whatever
// rises over a brim carries real liquid with it. It's used up by drops and not by time, so it does
// the same however slowly the lemon is squeezed.
import ./body { Body }
import ./liquids { Course }
import ./mix { Mix, fizz, parts_per_drop }
import ./vector { xy }
import ./vessels

// Foam is measured by the drops whose room it takes.
const made_per_drop = 10.0
const popped_per_drop = 4.0
const blob_size = 5.0

// Foam can't lift the last of a vessel's liquid.
const dregs_share = 0.15

// The head of foam on a liquid once a drop has landed in it.
pub fn after_drop(head: F64, liquid: Mix, drop: Mix) -> F64 {
  made = made_per_drop * F64(fizz(liquid, drop)) / parts_per_drop
  if made > 0.0 { head + made } else { max(head - popped_per_drop, 0.0) }
}

pub fn runs_over(head: F64, body: Body, drops: F64) -> Bool {
  head >= blob_size
    and drops + head > vessels.room(body) + blob_size
    and drops > dregs_share * vessels.capacity(body.kind())
}

pub fn after_blob(head: F64) -> F64 { head - blob_size }

// Once all the pouring is done, what's left sinks a little each tick.
pub fn subsided(head: F64) -> F64 { max(head - 1.5, 0.0) }

// Unlike liquid, foam flops clear of an upright cup, on both sides.
pub fn way_out(body: Body, piece: Int, either_side: F64) -> Course {
  if body.kind() != :cup or vessels.is_leaning(body) {
    return vessels.way_out(body, piece, either_side)
  }

  :falling(
    body.pose.to_scene(xy(35.0 * either_side, body.height() + 6.0)),
    xy(62.0 * either_side, 90),
  )
}
