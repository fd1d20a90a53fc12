import icons { Icon }
import extra/sortable { Sortable }
import ../angle { degrees }
import ../board { board }
import ../film { Film }
import ../paint/colors { tag_color }
import ../paint/swatch { Swatch }

pub view FilmList(window: board) {
  <section class="films">
    <h2>"The stack " <small>"Drag to reorder"</small></h2>
    <p class="stack-end"><Icon name={icons.sun}/>"Light comes in here"</p>
    <Sortable
      items={window.shown.films}
      id={it => it.id}
      name={it => it.name()}
      label="Films, in the order that the light meets them"
      on.move={window.move(value.id, value.to.index)}
    >
      view row(shown) { <FilmRow window={window} shown={shown}/> }
    </Sortable>
    <p class="stack-end"><Icon name={icons.eye}/>"and comes out here"</p>
  </section>
}

view FilmRow(window: board, shown: Film) {
  <button
    class="plain film"
    aria-label={shown.name()}
    aria-pressed={window.selected == shown.id}
    on.click={window.select(shown.id)}
  >
    <Swatch film={shown}/>
    <span>
      <b>"{shown.cut.shape.label} " <span style.color={tag_color(shown.id)}>{shown.id}</span></b>
      " "
      <small>"grain {degrees(shown.grain())}°"</small>
    </span>
  </button>
  <button
    class="icon ghost"
    aria-label="Turn {shown.name()} counterclockwise"
    on.click={window.turn(shown.id, -1)}
  >
    <Icon name={icons.rotate_ccw}/>
  </button>
  <button
    class="icon ghost"
    aria-label="Turn {shown.name()} clockwise"
    on.click={window.turn(shown.id, 1)}
  >
    <Icon name={icons.rotate_cw}/>
  </button>
}

pub view UndoButtons(window: board) {
  <button
    class="icon ghost"
    aria-label="Undo"
    data-tip="Undo"
    disabled={not window.can_undo}
    on.click={window.step_back()}
  >
    <Icon name={icons.undo_2}/>
  </button>
  <button
    class="icon ghost"
    aria-label="Redo"
    data-tip="Redo"
    disabled={not window.can_redo}
    on.click={window.step_forward()}
  >
    <Icon name={icons.redo_2}/>
  </button>
}
