// The pane, with the light that comes through each part of it.
import browser
import ../angle { Grain }
import ../light { Brightness }
import ../pane { Layer, Pane }
import ../plane { Point, half_pane }
import ./canvas { Canvas, Pen, Sheet }
import ./colors { shade }
import ./strokes { center, fill, polygon }

pub view Glass(pane: Pane) {
  <Canvas class="glass" aria-hidden="true" shows={pane} on.paint={paint(value, pane)}/>
}

fn paint(sheet: Sheet, pane: Pane) {
  pen = sheet.pen
  center(pen, sheet.width, half_pane)
  flood(pen, light.daylight)
  polygon(pen, rooftops.map(((x, y)) => Point(x, y)))
  fill(pen, "#fbedd8")
  paint_overlaps(pen, [], pane.layers)
}

// The pen is clipped to where films with the grains in `passed` all overlap, and this paints the
// parts of that place which later films cover too. Those are taken last first, so that the final
// coat at each point is the one that skipped none of the films there.
fn paint_overlaps(pen: Pen, passed: [Grain], later: [Layer]) {
  for i, layer in reverse later {
    grains = passed + [layer.film.grain()]
    brightness = light.through(grains)
    pen.save()
    polygon(pen, layer.outline)
    pen.clip()
    flood(pen, brightness)
    if brightness > 0 { paint_overlaps(pen, grains, later[i + 1..]) }
    pen.restore()
  }
}

fn flood(pen: Pen, brightness: Brightness) {
  pen.fill_style = shade(brightness)
  pen.fill_rect(-half_pane, -half_pane, 2.0 * half_pane, 2.0 * half_pane)
}

// The street shows faintly, but only through bare glass, where it can't be taken for a film's edge.
const rooftops: List<(F64, F64)> = [
  (-100, 100), (-100, 52), (-84, 36), (-74, 46), (-74, 38), (-68, 38), (-68, 52), (-62, 58),
  (-62, 74), (-44, 74), (-26, 58), (-8, 74), (8, 74), (8, 66), (40, 66), (40, 58), (46, 58),
  (46, 66), (58, 66), (58, 60), (80, 42), (100, 58), (100, 100),
]
