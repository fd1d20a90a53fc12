// A small picture of one film by itself, with its grain and its pin.
import browser
import ../angle { radians }
import ../film { Film }
import ../plane { Point }
import ./canvas { Canvas, Sheet }
import ./colors { tag_color }
import ./strokes { center, circle, fill, hatch, polygon, stroke }

pub view Swatch(film: Film) {
  <Canvas class="swatch" aria-hidden="true" shows={film} on.paint={paint(value, film)}/>
}

fn paint(sheet: Sheet, film: Film) {
  pen = sheet.pen
  outline = film.outline()
  (middle, half) = square_round(outline + [film.cut.pin()])

  // A small film is drawn somewhat smaller, so that two of the same shape can be told apart.
  room = half / (0.55 + 0.4 * min(F64(film.cut.radius) / 100.0, 1.0))
  pixel = 2.0 * room / sheet.width
  center(pen, sheet.width, room)
  pen.translate(-middle.x, -middle.y)
  circle(pen, film.cut.pin(), 2.2 * pixel)
  fill(pen, tag_color(film.id))
  polygon(pen, outline)
  stroke(pen, tag_color(film.id), 1.5 * pixel)
  pen.clip()
  hatch(pen, middle, 1.5 * half, radians(F64(film.grain())), 4.5 * pixel)
  stroke(pen, tag_color(film.id), pixel)
}

// The middle of the smallest square that holds these points, and half of its side.
fn square_round(points: [Point]) -> (Point, F64) {
  var low = points[0], high = points[0]
  for point in points {
    low = Point(min(low.x, point.x), min(low.y, point.y))
    high = Point(max(high.x, point.x), max(high.y, point.y))
  }

  ((low + high) * 0.5, max(high.x - low.x, high.y - low.y) / 2.0)
}
