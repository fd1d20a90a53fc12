// The house across the street. Its window is left empty, for the requested sign to lie over.
import browser
import math { tau }
import ../film { Cut }
import ../plane { Point }
import ./canvas { Canvas, Pen, Sheet }
import ./strokes { circle, fill, follow, polygon, stroke }

const scene_width = 320.0
const scene_height = 244.0
const waving_time = 2.6
const trim = "#f1dfc6"
const night = "#241a30"
const skin = "#c98d68"
const sweater = "#2f8f8b"

// The neighbor waves when she's answered, and her cat comes to look.
pub view HouseAcross(is_answered: Bool) {
  var seconds_waved = 0.0

  task wave {
    run while is_answered

    if Window.matches_media("(prefers-reduced-motion: reduce)") { return }
    start = await Window.next_frame()
    loop {
      @seconds_waved = ((await Window.next_frame()) - start) / 1000.0
      if @seconds_waved >= waving_time { return }
    }
  }

  <Canvas
    class="facade"
    role="img"
    aria-label={
      if is_answered { "Your neighbor waves" } else { "The sign in your neighbor's window" }
    }
    shows={(is_answered, @seconds_waved)}
    on.paint={paint(value, is_answered, @seconds_waved)}
  />
}

fn paint(sheet: Sheet, is_answered: Bool, seconds_waved: F64) {
  pen = sheet.pen
  pen.scale(sheet.width / scene_width, sheet.height / scene_height)
  paint_wall(pen)
  paint_window_box(pen)
  pen.translate(268, 150)
  paint_doorway(pen)
  paint_neighbor(pen)
  if is_answered { paint_wave(pen, seconds_waved) } else { paint_mug(pen) }
  paint_balcony(pen)
  if is_answered { paint_cat(pen) }
}

fn block(pen: Pen, x: F64, y: F64, width: F64, height: F64, color: Str) {
  pen.fill_style = color
  pen.fill_rect(x, y, width, height)
}

fn dot(pen: Pen, x: F64, y: F64, radius: F64, color: Str) {
  circle(pen, Point(x, y), radius)
  fill(pen, color)
}

fn paint_wall(pen: Pen) {
  block(pen, 0, 0, scene_width, scene_height, "#5d3a54")
  bricks = ["#6b425b", "#74475d", "#663f59", "#70435a", "#7a4b5f"]
  for row in 0..21 {
    for i in 0..12 {
      color = bricks[(row * row + i * 3) % bricks.size]
      block(pen, F64(i * 30 - row % 2 * 15), F64(row * 12), 28.5, 10.5, color)
    }
  }

  block(pen, 0, 0, scene_width, 15, "#0004")
  for i in 0..=20 { dot(pen, F64(i * 16), 2, 8.5, "#3b4a6b") }
}

fn paint_window_box(pen: Pen) {
  block(pen, 14, 22, 200, 200, trim)
  block(pen, 18, 26, 192, 192, night)
  blooms = ["#f48fa8", "#fecf74", "#fff3df"]
  for i in 0..25 {
    dot(pen, F64(18 + i * 8), F64(227 + i * i % 3), 6, "#3f7d62")
  }

  for i in 0..14 {
    dot(pen, F64(22 + i * 14), F64(223 + i * i % 5), 2.6, blooms[i % blooms.size])
  }

  block(pen, 10, 230, 208, 14, "#3b4a6b")
}

// From here on, the origin is at the neighbor's shoulders.
fn paint_doorway(pen: Pen) {
  for (half, color) in [(36.0, trim), (32.0, night), (30.0, "#f0bd85")] {
    dot(pen, 0, -56, half, color)
    block(pen, -half, -56, 2.0 * half, 130, color)
  }
}

fn paint_neighbor(pen: Pen) {
  dot(pen, 2, -44, 8, night)
  dot(pen, 0, -23, 17, night)
  polygon(pen, [Point(-15, 36), Point(15, 36), Point(21, 74), Point(-21, 74)])
  fill(pen, "#b2485f")
  dot(pen, 0, 11, 17, sweater)
  block(pen, -17, 11, 34, 28, sweater)
  dot(pen, -1, -18, 13.5, skin)
  dot(pen, 7, -32, 8.5, night)
  dot(pen, -7, -19, 1.5, night)
  dot(pen, 3, -19, 1.5, night)
  pen.begin_path()
  pen.arc(-2, -15.5, 4.5, 0.6, 2.5)
  stroke(pen, night, 1.2)
}

fn paint_mug(pen: Pen) {
  follow(pen, [Point(14, 6), Point(20, 23), Point(7, 18)])
  stroke(pen, "#267773", 8)
  block(pen, -8, 9, 11, 12, "#fff7e2")
  dot(pen, 5, 17, 4, skin)
}

fn paint_wave(pen: Pen, seconds: F64) {
  elbow = Point(26, -3)
  hand = elbow + Point.toward(0.25 + 0.45 * (seconds * 10.0).sin(), 21)
  follow(pen, [Point(11, 5), elbow, hand])
  stroke(pen, sweater, 8)
  dot(pen, hand.x, hand.y, 5.2, skin)
}

fn paint_balcony(pen: Pen) {
  block(pen, -44, 34, 88, 3.5, night)
  for i in 0..=10 { block(pen, F64(i * 8 - 41), 36, 2, 38, night) }
  block(pen, -46, 73, 92, 7, trim)
}

fn paint_cat(pen: Pen) {
  pen.begin_path()
  pen.ellipse(-29, 24, 9, 12, 0, 0, tau)
  fill(pen, "black")
  polygon(pen, Cut { shape: :cat, radius: 11, x: -30, y: 8 }.outline(0))
  fill(pen, "black")
  dot(pen, -34, 8, 1.6, "#fecf74")
  dot(pen, -26.5, 8, 1.6, "#fecf74")
}
