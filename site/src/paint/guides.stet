// The marks that lie over the glass: the films' edges and handles, the patches and the crosshairs.
import browser
import ../angle { full_turn, radians }
import ../film { Film, FilmId }
import ../gesture {
  half_frame, handle_of, handle_radius, handle_reach, label_zoom, letter_of, letter_radius,
  ring_radius, ring_width, stud_outline,
}
import ../plane { Point, half_pane, ring }
import ../sign { Patch, patch_letter }
import ./canvas { Pen, Sheet }
import ./colors { ink, mint, tag_color }
import ./strokes { center, circle, fill, follow, hatch, label, polygon, stroke }

// A film, and the turn that it's drawn at on its way to its own.
pub data Swing { film: Film, turn: F64 }

pub data Mark { patch: Patch, is_right: Bool }

pub data Guides {
  swings: List<Swing> = [],
  selected: FilmId? = none,
  locked: Set<FilmId> = Set(),
  marks: List<Mark> = [],
  probe: Point? = none,
}

pub fn Guides.paint(self, sheet: Sheet) {
  pen = sheet.pen
  center(pen, sheet.width, half_frame)

  zoom = label_zoom(sheet.width)
  swings = @swings.sorted_by(swing => swing.film.id == @selected)
  for swing in swings { paint_edge(pen, swing, swing.film.id == @selected) }
  if swings.last() is some(top) and top.film.id == @selected { paint_dial(pen, top) }
  for swing in swings {
    if @locked.has(swing.film.id) { paint_padlock(pen, swing, zoom) }
    paint_handle(pen, swing, zoom)
  }

  if @probe is some(spot) { paint_crosshairs(pen, spot) }
  for i, mark in @marks { paint_mark(pen, mark, patch_letter(i), zoom) }
}

fn paint_edge(pen: Pen, swing: Swing, is_selected: Bool) {
  cut = swing.film.cut
  pen.save()
  pen.begin_path()
  pen.rect(-half_pane, -half_pane, 2.0 * half_pane, 2.0 * half_pane)
  pen.clip()
  polygon(pen, cut.outline(swing.turn))
  if is_selected {
    stroke(pen, "#17152899", 1.5)
    stroke(pen, tag_color(swing.film.id), 0.8)
    pen.clip()
    hatch(pen, cut.pin(), 1.2 * F64(cut.radius), radians(F64(cut.grain) + swing.turn), 4)
    stroke(pen, "#17152826", 0.8)
    stroke(pen, "#ffffff38", 0.3)
  } else {
    stroke(pen, "#8d7f9c88", 0.35)
  }

  pen.restore()
}

// The pin, the arm, and a dot for each place where the handle can rest.
fn paint_dial(pen: Pen, swing: Swing) {
  cut = swing.film.cut
  color = tag_color(swing.film.id)
  for stop in ring(cut.pin(), handle_reach(cut), full_turn) { paint_stud(pen, stop, 0.7, color) }
  follow(pen, [cut.pin(), handle_of(cut, swing.turn)])
  stroke(pen, ink, 1.2)
  stroke(pen, color, 0.5)
  paint_stud(pen, cut.pin(), 1.5, color)
}

fn paint_stud(pen: Pen, middle: Point, radius: F64, color: Str) {
  circle(pen, middle, radius)
  stroke(pen, ink, stud_outline)
  fill(pen, color)
}

fn paint_handle(pen: Pen, swing: Swing, zoom: F64) {
  middle = handle_of(swing.film.cut, swing.turn)
  color = tag_color(swing.film.id)
  paint_stud(pen, middle, handle_radius * zoom, color)
  circle(pen, middle, (handle_radius - 1.1) * zoom)
  fill(pen, ink)
  label(pen, "{swing.film.id}", middle, 5.2 * zoom, color)
}

// It's on the side of the handle that's nearer the middle, so that it stays inside the frame.
fn paint_padlock(pen: Pen, swing: Swing, zoom: F64) {
  handle = handle_of(swing.film.cut, swing.turn)
  side = if handle.x > 1.0 { -1.0 } else { 1.0 }
  pen.save()
  pen.translate(handle.x + side * 7.4 * zoom, handle.y)
  pen.scale(zoom, zoom)
  paint_stud(pen, Point(0, 0), 3.5, tag_color(swing.film.id))
  circle(pen, Point(0, -0.9), 1.15)
  stroke(pen, ink, 0.6)
  pen.fill_style = ink
  pen.fill_rect(-1.8, -0.6, 3.6, 2.7)
  pen.restore()
}

// The ring leaves the patch itself bare, so that its light can be seen.
fn paint_mark(pen: Pen, mark: Mark, letter: Str, zoom: F64) {
  middle = mark.patch.spot.point()
  color = if mark.is_right { mint } else { "white" }
  circle(pen, middle, ring_radius)
  stroke(pen, ink, ring_width)
  stroke(pen, color, 0.8)
  tab = letter_of(mark.patch.spot, zoom)
  paint_stud(pen, tab, letter_radius * zoom, color)
  label(pen, letter, tab, 4.4 * zoom, ink)
}

fn paint_crosshairs(pen: Pen, spot: Point) {
  for way in ring(Point(0, 0), 1, 4) {
    follow(pen, [spot + way * 3.5, spot + way * 8.5])
    stroke(pen, ink, 1.9)
    stroke(pen, "white", 0.9)
  }
}
