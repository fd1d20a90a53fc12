import browser

pub type Pen = CanvasRenderingContext2D

// A blank canvas, measured in CSS pixels.
pub data Sheet { pen: Pen, width: F64, height: F64 }

// A canvas that keeps itself sharp. It asks to be painted only when its size changes, when the
// browser has lost it and restored it blank, or when `shows` changes. So that has to hold all that
// the picture depends on.
pub view Canvas<T: Equal + Copy + Owned>(shows: T, on.paint: Sheet, ...canvas) {
  var surface: HTMLCanvasElement? = none
  var size = (0.0, 0.0)
  var times_restored = 0

  fn watch(element: HTMLCanvasElement) {
    @surface = element
    observer = ResizeObserver(_ => @size = (F64(element.client_width), F64(element.client_height)))
    observer.observe(element)
    element.on_contextrestored(_ => @times_restored += 1)
  }

  task repaint {
    restart on shows, @size, @times_restored

    element = @surface else return
    if wipe(element, @size.0, @size.1) is some(sheet) { on.paint(sheet) }
  }

  <canvas on.mount={watch(element)} ...></canvas>
}

fn wipe(element: HTMLCanvasElement, width: F64, height: F64) -> Sheet? {
  if width == 0.0 or height == 0.0 { return none }
  pen = try element.get_context("2d")
  density = min(window.device_pixel_ratio, 2.0)
  element.width = (width * density).round()
  element.height = (height * density).round()
  pen.scale(density, density)
  pen.line_cap = :round
  pen.line_join = :round
  Sheet { pen, width, height }
}
