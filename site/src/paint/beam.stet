// The light at one spot, seen from the side. The sun and each film have a column of the same width.
import browser
import math { tau }
import ../angle { radians }
import ../light { Brightness, daylight }
import ../pane { Stage }
import ../plane { Point, ring }
import ./canvas { Canvas, Pen, Sheet }
import ./colors { ink, shade, tag_color }
import ./strokes { circle, fill, follow, hatch, stroke }

pub view Beam(stages: List<Stage>) {
  <Canvas class="beam" aria-hidden="true" shows={stages} on.paint={paint(value, stages)}/>
}

// The films are seen at a slant, which narrows them by this much.
const foreshortening = 0.5

fn paint(sheet: Sheet, stages: [Stage]) {
  pen = sheet.pen
  column = sheet.width / F64(stages.size + 1)
  radius = min(sheet.height, column) / 2.0 - 2.0
  pen.translate(column / 2.0, sheet.height / 2.0)
  paint_shaft(pen, daylight, column, radius)
  paint_sun(pen, radius)
  for stage in stages {
    pen.translate(column, 0)
    paint_shaft(pen, stage.light, column, radius)
    paint_film(pen, stage, radius)
  }
}

// A shaft is as thick as its wave is tall, and that goes by the square root of its brightness.
fn paint_shaft(pen: Pen, brightness: Brightness, length: F64, radius: F64) {
  if brightness == 0 { return }
  half = 0.7 * radius * (F64(brightness) / F64(daylight)).sqrt()
  pen.save()
  pen.shadow_color = shade(brightness)
  pen.shadow_blur = 10
  pen.fill_style = shade(brightness)
  pen.fill_rect(0, -half, length, 2.0 * half)
  pen.restore()
  follow(pen, wave(length, 0.6 * half))
  stroke(pen, if brightness > daylight / 3 { "#c9713a66" } else { "#ffffff88" }, 1.2)
}

fn wave(length: F64, height: F64) -> List<Point> {
  wavelength = 26.0
  List.filled_by(length.to_int_clamped(0, 4000), x => {
    Point(F64(x), height * (tau * F64(x) / wavelength).sin())
  })
}

fn paint_sun(pen: Pen, radius: F64) {
  for tip in ring(Point(0, 0), radius, 12) {
    if tip.x > 1.0 { continue }
    follow(pen, [tip * 0.85, tip])
    stroke(pen, "#f9b04e", 2.5)
  }

  circle(pen, Point(0, 0), 0.7 * radius)
  fill(pen, shade(daylight))
}

fn paint_film(pen: Pen, stage: Stage, radius: F64) {
  color = tag_color(stage.film.id)
  pen.save()
  pen.begin_path()
  pen.ellipse(0, 0, foreshortening * radius, radius, 0, 0, tau)
  fill(pen, "{ink}d8")
  stroke(pen, color, 2)
  pen.clip()
  hatch(pen, Point(0, 0), radius, radians(F64(stage.film.grain())), 6)
  stroke(pen, color, 1)
  pen.restore()
}
