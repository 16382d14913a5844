// Towers for the blank page, and helpers that check them, for tests to share.
import ./check { Approved, Outcome }
import ./design { Design }
import ./pieces { Kind, Piece }
import ./run { play }

pub fn at(kind: Kind, x: Int) -> Piece { Piece { kind, x } }
pub fn cup(x: Int) -> Piece { at(:cup, x) }
pub fn cork(x: Int) -> Piece { at(:cork, x) }
pub fn soda_cup(x: Int) -> Piece { Piece { kind: :cup, x, has_soda: true } }

pub const two_cups: List<Piece> = [cup(48), cork(-48), cork(-44), cup(-24)]
pub const fizz: List<Piece> = [cup(-72), cup(72), soda_cup(0), cork(-76), cup(-52)]
pub const four_cups: List<Piece> = [cup(-64), cup(60), cup(44), cup(8)]
pub const three_corks: List<Piece> = [cup(48), cork(-48), cork(-48), cork(-44), cup(-24)]
pub const lofty: List<Piece> = [cup(52), cup(-48), cup(-48), cork(-48), cork(-48), cup(-24)]
pub const toppling: List<Piece> = [cork(-32), cup(-24), cup(28)]
pub const one_change: List<Piece> = [cup(0), cup(0)]
pub const nearly_straight: List<Piece> = [cup(-72), cup(72), cup(0), soda_cup(4)]
pub const hasty: List<Piece> = [cork(32), cup(-12), cup(76), cork(-36), cup(-24)]
pub const touchy: List<Piece> = [cork(-28), cup(-20), cup(52)]

// Foam does all the pouring here, and nothing leans.
pub const flat: List<Piece> = [soda_cup(-120), cork(-104), cup(-48)]

// This tilts between four and five degrees as it's squeezed.
pub const slight: List<Piece> = [
  at(:teapot, 12), soda_cup(12), soda_cup(-68), soda_cup(20), cup(-56), cork(-88),
]

// A nudge to the right puts the cup at -92 up on the cork, which was put down after it.
pub const climbing: List<Piece> = [cup(4), cup(-92), cork(-48), cup(-4), cup(-44)]

// The first tower, with everything else in the drawer standing around it.
pub const whole_drawer: List<Piece> = two_cups
  + [soda_cup(188), soda_cup(264), soda_cup(340), cup(188), cup(264), cup(340), cup(-108)]
  + List.filled(3, at(:ruler, -260))
  + [at(:spoon, -300), at(:spoon, -300), at(:sponge, -188), at(:sponge, -188)]
  + [at(:teapot, -300), at(:teapot, -188)]
  + List.filled_by(12, i => cork(188 + 76 * (i % 3)))

pub fn design_of(stack: [Piece]) -> Design {
  Design.left_by(play(stack, 10)) else panic("a cup fell")
}

pub fn outcome_of(design: Design) -> Outcome {
  var outcome = check.begin(design)
  while copy outcome is :unfinished(under_way) { outcome = under_way.advanced() }
  outcome
}

pub fn approved(stack: [Piece]) -> Approved {
  :passed(passed) = outcome_of(design_of(stack)) else panic("it was refused")
  passed
}
