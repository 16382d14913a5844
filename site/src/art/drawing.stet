// The child's picture. It has the cups and their colors, but not what holds them up.
import ../rules/picture { Goal, Picture }
import ../rules/vector { Pose, xy }
import ./colors
import ./crayon { Pen }
import ./faces
import ./kitchen
import ./sheet { Frame }

// The paper is four units wide for every three that it's high, and the cups are drawn to fill it.
pub fn frame(picture: Picture) -> Frame {
  across = picture.goals.map(goal => goal.x)
  (left, right) = (F64(across.min() else 0), F64(across.max() else 0))
  tallest = F64(picture.goals.map(goal => goal.base).max() else 100)
  width = max(right - left + 270.0, (tallest + 135.0) * 4.0 / 3.0)
  Frame { left: (left + right - width) / 2.0, top: 0.75 * width - 25.0, width }
}

pub fn draw(pen: Pen, picture: Picture) {
  paper = frame(picture)
  grass(pen, paper)

  // The sun goes in whichever corner is further from the top cup.
  top_x = F64(picture.goals.max_by(goal => goal.base)?.x else 0)
  across = if top_x < paper.left + paper.width / 2.0 { 0.88 } else { 0.12 }
  kitchen.sun(
    pen,
    xy(paper.left + across * paper.width, paper.top - 0.16 * paper.width),
    0.05 * paper.width,
  )
  for goal in picture.goals { stilts(pen, goal, picture) }
  for goal in picture.goals { cup(pen, goal) }
  if picture.is_blank() {
    crayon.write(pen, "Your turn!", xy(0, 90), 32.0, colors.pink)
  }
}

fn grass(pen: Pen, paper: Frame) {
  blades = List.filled_by(70, i => {
    xy(paper.left + paper.width * (0.04 + F64(i) / 75.0), 12.0 * F64(i % 2) - 12.0)
      + crayon.jitter(i) * 3.0
  })

  crayon.line(pen, blades, colors.green, width: paper.width / 110.0)
}

// A cup that's in the air gets a wobbly squiggle to stand on.
fn stilts(pen: Pen, goal: Goal, picture: Picture) {
  under = picture.goals.filter(other => other.base < goal.base and (other.x - goal.x).abs() < 52)
  ground = under.map(other => other.base + 60).max() else 0
  squiggle = List.filled_by((goal.base - ground) / 3 + 1, i => {
    xy(F64(goal.x) + 9.0 * (0.7 * F64(i)).sin(), F64(ground + 3 * i) + 5.0 * (0.7 * F64(i)).cos())
  })

  crayon.line(pen, squiggle, colors.tan, width: 3.4)
}

fn cup(pen: Pen, goal: Goal) {
  seed = goal.x + goal.base
  corners = [xy(-33, 58), xy(-24, 0), xy(24, 0), xy(33, 58)]
  shape = List.filled_by(4, i => corners[i] + crayon.jitter(seed + i) * 3.0)
  color = colors.of_hue(goal.hue)
  tilt = (0.05 + min(F64(goal.base) / 500.0, 0.2)) * crayon.wobble(seed).sign()
  crayon.posed(pen, Pose(xy(F64(goal.x), F64(goal.base)), tilt), () => {
    crayon.blot(pen, shape, color.paler(0.4))
    crayon.scribble(pen, shape, color, gap: 5.0, seed: seed)
    crayon.outline(pen, shape, color.darker(0.4), width: 4.0, seed: seed)
    faces.draw(pen, xy(0, 30), if goal.hue == :purple { :calm } else { :glad })
  })
}
