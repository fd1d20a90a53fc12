// The player's own window, which takes the presses and drags.
import ../angle { full_turn, half_turn }
import ../board { board }
import ../film { Film, max_films }
import ../gesture { Pixel, half_frame, label_zoom }
import ../paint/canvas { Canvas }
import ../paint/glass { Glass }
import ../paint/guides { Guides, Mark, Swing }
import ../pane { Layer, Pane }
import ../plane { Point }
import ../sign { Patch, Spot }
import ./scrolling { watching_taps }

// A window that `is_bare` has no marks on it, so that its sign can be admired. The workshop's
// patches that are `on_edges` can't be sent, so they're never right.
pub view WindowFrame(
  window: board,
  patches: List<Patch>,
  on_edges: List<Spot> = [],
  is_bare: Bool = false,
) {
  live taps = watching_taps()
  live motion = swinging(window.shown.films)
  live layers =
    @motion.swings.map(it => Layer { film: it.film, outline: it.film.cut.outline(it.turn) })
  live marks = patches.map(patch => Mark {
    patch,
    is_right: not on_edges.has(patch.spot) and patch.judge(window.pane) == :right,
  })

  live overlay = if is_bare {
    Guides { probe: window.probe }
  } else {
    Guides {
      swings: @motion.swings,
      selected: window.selected,
      locked: window.stack.locked,
      marks: @marks,
      probe: window.probe,
    }
  }

  <div class="frame">
    <Glass pane={Pane { layers: @layers }}/>
    <Canvas
      class="guides"
      role="img"
      aria-label="Your window"
      shows={@overlay}
      on.paint={@overlay.paint(value)}
      on.pointerdown={
        if event.button == 0 { window.press(event.id, point_of(event), pixel_of(event)) }
      }
      on.pointermove={window.drag(event.id, point_of(event), pixel_of(event))}
      on.pointerup={window.release(event.id, if is_bare { none } else { label_zoom(event.width) })}
      on.pointercancel={window.lose(event.id)}
      on.touchstart={@taps.start()}
      on.touchend={if @taps.has_scrolled() { event.prevent_default() }}
    />
  </div>
}

fn point_of(event: PointerEvent) -> Point {
  Point(event.x / event.width - 0.5, event.y / event.height - 0.5) * (2.0 * half_frame)
}

fn pixel_of(event: PointerEvent) -> Pixel { Pixel { x: event.client_x, y: event.client_y } }

// Eases each outline toward its film's turn. The light doesn't wait, and is always that of whole
// steps.
helper swinging(films: List<Film>) {
  var drawn = Map.of(films, it => (Int(it.id), F64(it.turn)))

  pub live swings = films.map(it => Swing { film: it, turn: @drawn.get(it.id) else F64(it.turn) })

  task settle {
    restart on films

    is_instant = Window.matches_media("(prefers-reduced-motion: reduce)")
    var elapsed = 16.0
    var last_frame = await Window.next_frame()
    loop {
      lag = if is_instant { 0.0 } else { (-elapsed / 40.0).exp() }
      @drawn = Map.of(@swings, it => (Int(it.film.id), eased(it, lag)))
      if @swings.all(it => it.turn == F64(it.film.turn)) { return }
      now = await Window.next_frame()
      elapsed = now - last_frame
      last_frame = now
    }
  }
}

// Leaves the share `lag` of the way still to go, by the shorter way round.
fn eased(swing: Swing, lag: F64) -> F64 {
  goal = F64(swing.film.turn)
  left = ((goal - swing.turn + F64(half_turn)).floor_mod(F64(full_turn)) - F64(half_turn)) * lag
  if left.abs() < 0.02 { goal } else { goal - left }
}
