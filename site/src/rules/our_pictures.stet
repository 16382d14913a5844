// Our fourteen pictures, in the order that they're taped up.
import ./picture { Picture, drawn }
import ./pieces { Kind, Piece }

pub const pictures: List<Picture> = [
  drawn(
    "First Blush",
    "Lemon turns cabbage juice pink. Stack both corks, and perch a cup off-center so that it tips as it fills.",
    ceiling: 200,
    hues: [:pink, :pink],
    solution: [cup(48), cork(-48), cork(-44), cup(-24)],
  ),
  drawn(
    "Not Those Two",
    "No corks today. Cups can stand on cups, and the top one has to hang out a long way.",
    ceiling: 200,
    hues: [:pink, :purple, :purple, :pink],
    solution: [cup(-64), cup(60), cup(44), cup(8)],
  ),
  drawn(
    "Zig and Zag",
    "A cork can stand on the rim of a cup. Pour to the right, and then back to the left.",
    ceiling: 290,
    hues: [:pink, :purple, :pink, :pink],
    solution: [cup(-48), cup(52), cork(56), cup(36), cork(-60), cork(-68), cork(-76), cup(-48)],
  ),
  drawn(
    "A Spoonful",
    "Whatever lands on a spoon runs into its bowl. Balance one, and it tips when it's full.",
    ceiling: 250,
    hues: [:pink, :purple, :pink],
    solution: [
      jar(-104), cup(100), cup(16), cork(16), at(:spoon, 16), cork(-104), cork(-104), cup(-84),
    ],
  ),
  drawn(
    "The Slide",
    "Juice runs down a sloping ruler, right past anything on it. What could make it slope?",
    ceiling: 250,
    hues: [:pink, :purple, :pink],
    solution: [
      jar(-168), cup(164), cork(24), cork(24), at(:ruler, 24), cup(76), cork(-164), cork(-160),
      cup(-140),
    ],
  ),
  drawn(
    "See-Saw",
    "One ruler carries three cups. When one of them gets heavy, the whole thing tips its way.",
    ceiling: 310,
    hues: [:pink, :purple, :pink, :pink],
    solution: [
      jar(-40), cup(128), cork(-40), at(:ruler, -32), cup(-120), cup(48), cork(-44), cork(-56),
      cup(-36),
    ],
  ),
  drawn(
    "Fizz!",
    "Baking soda turns juice blue-green. There's only one spoonful, but wait until lemon finds it.",
    ceiling: 200,
    hues: [:blue_green, :blue_green, :pink, :pink],
    solution: [cup(-72), cup(72), with_soda(cup(0)), cork(-76), cup(-52)],
  ),
  drawn(
    "The Fountain",
    "Foam carries the soda away, and then there's nothing to stop the lemon.",
    ceiling: 300,
    hues: [:blue_green, :blue_green, :pink, :pink],
    solution: [
      jar(-132), cup(-60), cup(92), cork(16), cork(16), with_soda(cup(16)), cork(-112), cork(-104),
      cork(-92), cup(-68),
    ],
  ),
  drawn(
    "Soggy Sponge",
    "A sponge can drink the whole lemon. All that it passes on is the weight.",
    ceiling: 260,
    hues: [:blue_green, :blue_green, :pink],
    solution: [
      jar(152), cork(-48), cork(-40), at(:ruler, -32), at(:sponge, 56), cup(-24), cork(-132),
      with_soda(cup(-104)), cork(156), cork(156), cup(132),
    ],
  ),
  drawn(
    "Short and Stout",
    "A teapot doesn't have to lean. Top it up, and it pours a long way.",
    ceiling: 250,
    hues: [:purple, :pink, :pink],
    solution: [
      jar(-140), jar(-48), at(:teapot, -48), cup(40), cup(132), cork(-140), cork(-140), cup(-120),
    ],
  ),
  drawn(
    "Up in the Air",
    "A mobile's heavy side sinks, and a pan swings if its load is off the middle.",
    ceiling: 340,
    hues: [:pink, :purple, :pink],
    solution: [
      hung(:mobile, 0, 340), cup(-4), hung(:pan, -104, 136), hung(:pan, 104, 104), cup(104),
      cork(-104), cup(-76),
    ],
  ),
  drawn(
    "Mermaid Tea",
    "One spoonful of soda has to reach two cups, a long way off. Soda can go in a teapot too.",
    ceiling: 340,
    hues: [:blue_green, :blue_green, :pink, :pink],
    solution: [
      jar(216), jar(212), jar(216), jar(136), at(:book, 24), at(:book, 16), at(:book, 28),
      with_soda(turned(:teapot, 40)), cup(-200), cork(-100), cup(-120), cork(148), cork(148),
      cup(124), cork(212), cup(180),
    ],
  ),
  drawn(
    "The Flying Teapot",
    "One pan pours into the other, and the mobile weighs every drop that crosses.",
    ceiling: 380,
    hues: [:pink, :pink, :pink],
    solution: [
      jar(-180), jar(-184), hung(:mobile, 24, 380), cup(40), hung(:pan, -80, 152),
      hung(:pan, 128, 56), at(:teapot, -68), cork(124), cup(100), cork(-188), cork(-184), cup(-156),
    ],
  ),
  drawn(
    "The Leaning Pink Tower",
    "Four cups from one lemon. The further each one leans, the more it passes on.",
    ceiling: 390,
    hues: [:pink, :purple, :pink, :pink, :blue_green, :purple, :pink],
    solution: [
      jar(-116), jar(-112), cup(-4), cup(104), cork(104), cup(72), cork(-20), cork(-32), cork(-40),
      cup(-16), with_soda(cup(-120)), cup(-124), cork(-108), cup(-76),
    ],
  ),
]

// The blank page's picture has nothing to solve, so its `solution` is only its kit.
pub const blank_picture = Picture {
  title: "Your Own Mess",
  note: "There's no picture this time. Here's everything in the drawer, so see what you can make. A good mess can become a picture.",
  ceiling: 390,
  goals: [],
  solution: List.filled(6, cup(0))
    + List.filled(3, with_soda(cup(0)))
    + List.filled(14, cork(0))
    + List.filled(3, at(:ruler, 0))
    + List.filled(2, at(:spoon, 0))
    + List.filled(2, at(:sponge, 0))
    + List.filled(2, at(:teapot, 0)),
}

pub const pictures_and_blank: List<Picture> = pictures + [blank_picture]

const crowded_count: Int = pictures.count(is_crowded)

// Each picture's cups are far enough apart for `no_cup_counts_twice` to apply.
claim crowded_count == 0

fn is_crowded(picture: Picture) -> Bool {
  for i, goal in picture.goals {
    if picture.goals[..i].any(other => not goal.is_clear_of(other)) { return true }
  }

  false
}

fn at(kind: Kind, x: Int) -> Piece { Piece { kind, x } }
fn cup(x: Int) -> Piece { at(:cup, x) }
fn cork(x: Int) -> Piece { at(:cork, x) }
fn jar(x: Int) -> Piece { at(:jar, x) }
fn turned(kind: Kind, x: Int) -> Piece { Piece { kind, x, is_turned: true } }
fn hung(kind: Kind, x: Int, height: Int) -> Piece { Piece { kind, x, hung_at: height } }
fn with_soda(piece: Piece) -> Piece { Piece { ..piece, has_soda: true } }
