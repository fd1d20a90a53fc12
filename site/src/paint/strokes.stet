// The small marks that the pictures are made of.
import browser
import math { tau }
import ../plane { Point }
import ./canvas { Pen }

pub fn follow(pen: Pen, points: [Point]) {
  pen.begin_path()
  for point in points { pen.line_to(point.x, point.y) }
}

pub fn polygon(pen: Pen, points: [Point]) {
  follow(pen, points)
  pen.close_path()
}

pub fn circle(pen: Pen, middle: Point, radius: F64) {
  pen.begin_path()
  pen.arc(middle.x, middle.y, radius, 0, tau)
}

pub fn fill(pen: Pen, color: Str) {
  pen.fill_style = color
  pen.fill()
}

pub fn stroke(pen: Pen, color: Str, width: F64) {
  pen.stroke_style = color
  pen.line_width = width
  pen.stroke()
}

// The pen is scaled in place of the font, since a browser may refuse a font of only a few pixels.
pub fn label(pen: Pen, text: Str, middle: Point, size: F64, color: Str) {
  pen.save()
  pen.translate(middle.x, middle.y)
  pen.scale(size / 20.0, size / 20.0)
  pen.font = "bold 20px Arial, sans-serif"
  pen.text_align = :center
  pen.fill_style = color
  pen.fill_text(text, 0, 7)
  pen.restore()
}

// Lines along a grain, enough to cover a circle.
pub fn hatch(pen: Pen, middle: Point, radius: F64, bearing: F64, spacing: F64) {
  along = Point.toward(bearing, radius)
  across = Point.toward(bearing + tau / 4.0, spacing)
  count = (radius / spacing).to_int_clamped(0, 100)
  pen.begin_path()
  for i in -count..=count {
    through = middle + across * F64(i)
    pen.move_to(through.x - along.x, through.y - along.y)
    pen.line_to(through.x + along.x, through.y + along.y)
  }
}

// Puts the origin in the middle of a square canvas, at `half` units from each side.
pub fn center(pen: Pen, width: F64, half: F64) {
  pen.translate(width / 2.0, width / 2.0)
  pen.scale(width / 2.0 / half, width / 2.0 / half)
}
