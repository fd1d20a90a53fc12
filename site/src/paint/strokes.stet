// The small marks that the pictures are made of.
import browser
import ../plane { Point }
import ./canvas { Pen }

pub fn follow(pen: Pen, points: [Point]) {
  pen.begin_path()
  for point in points { pen.line_to(point.x, point.y) }
}

pub fn polygon(pen: Pen, points: [Point]) {
  follow(pen, points)
  pen.close_path()
}

pub fn fill(pen: Pen, color: Str) {
  pen.fill_style = color
  pen.fill()
}

// Puts the origin in the middle of a square canvas, at `half` units from each side.
pub fn center(pen: Pen, width: F64, half: F64) {
  pen.translate(width / 2.0, width / 2.0)
  pen.scale(width / 2.0 / half, width / 2.0 / half)
}
