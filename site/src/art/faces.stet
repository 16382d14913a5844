// Everything that can hold juice has a face.
import ../rules/vector { Vector, xy }
import ./colors { ink }
import ./crayon { Pen }
import ./shapes

pub type Mood = calm | glad | startled | straining | dizzy

pub fn draw(pen: Pen, at: Vector, mood: Mood) {
  for side in [-1.0, 1.0] { eye(pen, at + xy(10.0 * side, 5), side, mood) }
  match mood {
    :calm => crayon.line(pen, shapes.arc(at - xy(0, 3), xy(6, 4), 0.55, 0.95), ink, width: 2.2)
    :glad => crayon.blot(pen, shapes.arc(at - xy(0, 3), xy(7, 8), 0.5, 1.0), ink)
    :startled => crayon.blot(pen, shapes.oval(at - xy(0, 7), xy(3.5, 4.5)), ink)
    :straining | :dizzy => {
      zigzag = List.filled_by(5, i => at + xy(F64(3 * i - 6), F64(i % 2) * 3.0 - 8.0))
      crayon.line(pen, zigzag, ink, width: 2.0)
    }
  }
}

fn eye(pen: Pen, at: Vector, side: F64, mood: Mood) {
  match mood {
    :straining => crayon.line(
      pen,
      [at + xy(3.0 * side, 3), at - xy(3.0 * side, 0), at + xy(3.0 * side, -3)],
      ink,
      width: 2.0,
    )
    :dizzy => for slope in [-3.0, 3.0] {
      crayon.line(pen, [at - xy(3, slope), at + xy(3, slope)], ink, width: 2.0)
    }
    else => {
      crayon.dot(pen, at, if mood == :startled { 6.0 } else { 5.0 }, colors.paper)
      crayon.dot(pen, at + xy(0, 1), 2.7, ink)
    }
  }
}
