// The workshop's controls for cutting films.
import icons { Icon }
import ../angle { Grain, degrees, half_turn }
import ../board { board }
import ../film { Cut, Film, farthest_pin, largest_radius, max_films, smallest_radius }
import ../paint/swatch { Swatch }
import ../shapes { Shape }

pub view ShapeTray(window: board) {
  live next_id = window.stack.unused_id()

  fn add(shape: Shape) {
    id = @next_id else return
    var films = window.stack
    films.add(Film { id, cut: fresh_cut(shape, window.stack.films) })
    window.restack(films)
    window.select(id)
  }

  <section>
    <div class="note loose">
      <h1>"Cut your own"</h1>
      <p>"Add up to {max_films} films. Drag one to place it, and drag its handle to turn it."</p>
    </div>
    <div class="tray">
      for shape in Shape.all {
        <button
          class="plain"
          aria-label="Add a {shape.name}"
          data-tip={shape.label}
          disabled={@next_id is none}
          on.click={add(shape)}
        >
          <Swatch film={Film { id: @next_id else max_films, cut: Cut { shape, radius: 100 } }}/>
        </button>
      }
    </div>
  </section>
}

// The first film is a backdrop. Each later one is at a slant to the last, so that it shows.
fn fresh_cut(shape: Shape, earlier: [Film]) -> Cut {
  last = earlier.last() else return Cut { shape, radius: 90 }
  Cut { shape, radius: 50, grain: (last.grain() + 2) % half_turn }
}

pub view CutControls(window: board) {
  <section class="cut">
    if window.selected is some(id) and window.stack.anywhere(id) is some(chosen) {
      <Sliders key={id} window={window} chosen={chosen}/>
    } else {
      <p class="invitation">"The window is bare. Choose a shape to begin."</p>
    }
  </section>
}

view Sliders(window: board, chosen: Film) {
  fn recut(cut: Cut) {
    var films = window.stack
    films.recut(chosen.id, cut)
    window.slide_to(films)
  }

  fn remove() {
    var films = window.stack
    films.remove(chosen.id)
    window.restack(films)
  }

  <header>
    <h2>{chosen.name()}</h2>
    <button class="ghost small" on.click={remove()}><Icon name={icons.x}/>"Throw away"</button>
  </header>
  <Slider
    label="Size"
    window={window}
    low={smallest_radius}
    high={largest_radius}
    notch={chosen.cut.radius}
    reading="{chosen.cut.radius}"
    on.slide={recut(Cut { ..chosen.cut, radius: value })}
  />
  <Slider
    label="Grain"
    window={window}
    low={0}
    high={half_turn - 1}
    notch={chosen.grain()}
    reading="{degrees(chosen.grain())}°"
    on.slide={recut(chosen.with_grain(value).cut)}
  />
  <Slider
    label="Across"
    window={window}
    low={-farthest_pin}
    high={farthest_pin}
    notch={chosen.cut.x}
    reading="{chosen.cut.x}"
    on.slide={recut(Cut { ..chosen.cut, x: value })}
  />
  <Slider
    label="Up"
    window={window}
    low={-farthest_pin}
    high={farthest_pin}
    notch={-chosen.cut.y}
    reading="{-chosen.cut.y}"
    on.slide={recut(Cut { ..chosen.cut, y: -value })}
  />
}

// A slider keeps its arrow keys, which would otherwise turn the film.
view Slider(
  label: Str,
  window: board,
  low: Int,
  high: Int,
  notch: Int,
  reading: Str,
  on.slide: Int,
) {
  live is_spare = window.selected is some(id) and window.stack.on_sill(id) is not none

  <div class="slider">
    <label>
      {label}
      <input
        type="range"
        min={low}
        max={high}
        value={notch}
        aria-valuetext={reading}
        disabled={@is_spare}
        on.input={on.slide(value)}
        on.change={window.end_slide()}
        on.keydown.left={event.stop_propagation()}
        on.keydown.right={event.stop_propagation()}
      />
    </label>
    <span>{reading}</span>
  </div>
}
