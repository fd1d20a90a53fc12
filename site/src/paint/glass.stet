// The pane, with the light that comes through each part of it.
import browser
import ../angle { Grain }
import ../light
import ../pane { Layer, Pane }
import ../plane { Point, half_pane }
import ./canvas { Canvas, Pen, Sheet }
import ./colors { shade }
import ./strokes { center, fill, polygon }

pub view Glass(pane: Pane) {
  <Canvas class="glass" aria-hidden="true" shows={pane} on.paint={paint(value, pane)}/>
}

fn paint(sheet: Sheet, pane: Pane) {
  pen = sheet.pen
  center(pen, sheet.width, half_pane)
  paint_overlaps(pen, [], pane.layers)
  polygon(pen, rooftops.map(((x, y)) => Point(x, y)))
  pen.global_composite_operation = :multiply
  fill(pen, "#f8f1ee")
}

// The pen is clipped to where films with the grains in `passed` all overlap. This paints that
// place, and then the parts of it that later films cover too. Those are taken last first, so that
// the final coat at each point is the one that skipped none of the films there.
fn paint_overlaps(pen: Pen, passed: [Grain], later: [Layer]) {
  brightness = light.through(passed)
  pen.fill_style = shade(brightness)
  pen.fill_rect(-half_pane, -half_pane, 2.0 * half_pane, 2.0 * half_pane)
  if brightness == 0 { return }
  for i, layer in reverse later {
    pen.save()
    polygon(pen, layer.outline)
    pen.clip()
    paint_overlaps(pen, passed + [layer.film.grain()], later[i + 1..])
    pen.restore()
  }
}

// The street shows faintly through the frosted glass.
const rooftops: List<(F64, F64)> = [
  (-100, 100), (-100, 52), (-84, 36), (-74, 46), (-74, 38), (-68, 38), (-68, 52), (-62, 58),
  (-62, 74), (-44, 74), (-26, 58), (-8, 74), (8, 74), (8, 66), (40, 66), (40, 58), (46, 58),
  (46, 66), (58, 66), (58, 60), (80, 42), (100, 58), (100, 100),
]
