// The box of crayons.
import ../rules/mix { Hue, Mix }

pub data Color { red: F64, green: F64, blue: F64 }
pub Color is vector

fn rgb(r: F64, g: F64, b: F64) -> Color { Color { red: r, green: g, blue: b } }

pub const paper = rgb(255, 251, 240)
pub const ink = rgb(58, 42, 72)
pub const pink = rgb(250, 80, 155)
pub const purple = rgb(132, 72, 198)
pub const blue_green = rgb(10, 165, 160)
pub const yellow = rgb(255, 214, 40)
pub const orange = rgb(245, 140, 40)
pub const red = rgb(222, 60, 55)
pub const tan = rgb(218, 165, 100)
pub const brown = rgb(130, 80, 42)
pub const green = rgb(75, 165, 70)
pub const sky = rgb(125, 190, 240)
pub const blue = rgb(55, 100, 195)
pub const silver = rgb(165, 175, 192)
pub const skin = rgb(226, 160, 115)

pub fn Color.toward(self, other: Color, share: F64) -> Color { self + (other - self) * share }
pub fn Color.paler(self, share: F64) -> Color { @toward(paper, share) }
pub fn Color.darker(self, share: F64) -> Color { @toward(ink, share) }
pub fn Color.css(self) -> Text { "rgb({@red.round()} {@green.round()} {@blue.round()})" }

pub fn of_hue(hue: Hue) -> Color {
  match hue {
    :pink => pink
    :purple => purple
    :blue_green => blue_green
    :plain => yellow
  }
}

// Purple drifts a little as lemon or soda comes in, and then jumps when the juice turns, so that a
// cup never looks like one color while it counts as another.
pub fn of_mix(mix: Mix) -> Color {
  if mix.hue() == :plain {
    return if mix.lemon > mix.soda { yellow } else { silver.paler(0.6) }
  }

  blush = mix.blush()
  share = if mix.hue() == :purple { 0.3 * blush.abs() } else { min(0.8 + 0.05 * blush.abs(), 1.0) }
  purple.toward(if blush > 0.0 { pink } else { blue_green }, share)
}

fn Color.distance_to(self, other: Color) -> F64 {
  gap = other - self
  gap.red.abs() + gap.green.abs() + gap.blue.abs()
}

test "juice is drawn nearest to the color that it counts as" (juice: u16, lemon: u16, soda: u8) {
  mix = Mix { juice: Int(juice) + 1, lemon, soda }
  expect Hue.all.min_by(hue => of_hue(hue).distance_to(of_mix(mix))) == mix.hue()
}
