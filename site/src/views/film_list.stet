// The lists of a window's films: those in the stack, and those on the sill.
import icons { Icon }
import extra/sortable { Sortable }
import ../angle { degrees }
import ../board { board }
import ../film { Film }
import ../paint/colors { tag_color }
import ../paint/swatch { Swatch }

pub view FilmList(window: board) {
  <section class="films" tabindex="-1">
    <h2>"The stack " <small>"Drag to reorder"</small></h2>
    <p class="stack-end"><Icon name={icons.sun}/>"Light comes in here"</p>
    <Sortable
      items={window.shown.films}
      id={it => it.id}
      name={it => it.name()}
      label="Films, in the order that the light meets them"
      on.move={window.move(value.id, value.to.index)}
    >
      view row(shown) { <FilmRow window={window} shown={shown}/> }
    </Sortable>
    if window.has_sill and window.free_hooks is some(free) and free > 0 {
      <FreeHooks count={free}/>
    }
    <p class="stack-end"><Icon name={icons.eye}/>"and comes out here"</p>
  </section>
  if window.has_sill { <Sill window={window}/> }
}

view FreeHooks(count: Size) {
  <p class="hooks">
    for _ in 0..count {
      <svg class="hook" viewBox="0 0 12 20" aria-hidden="true">
        <path d="M5 2h6M8 2v7a4.5 4.5 0 1 1 -6 4"/>
      </svg>
    }
    {count.with_noun("free hook", "free hooks")}
  </p>
}

view Sill(window: board) {
  live is_full = window.free_hooks == 0

  <section class="sill" tabindex="-1">
    <h2>"The sill"</h2>
    <ul aria-label="Films on the sill">
      for shown in window.stack.sill {
        <li>
          <FilmButton window={window} shown={shown}/>
          <button
            class="small"
            aria-label="Hang {shown.name()}"
            disabled={@is_full}
            on.click={window.hang(shown.id)}
          >
            "Hang"
          </button>
        </li>
      }
    </ul>
    if @is_full {
      <p class="aside">"No hook is free. Put a film on the sill first."</p>
    } else if window.is_workshop {
      <p class="aside">"Films on the sill are sent as spares."</p>
    }
  </section>
}

view FilmButton(window: board, shown: Film) {
  <button
    class="plain film"
    aria-label={shown.name()}
    aria-pressed={window.selected == shown.id}
    on.click={window.select(shown.id)}
  >
    <Swatch film={shown}/>
    <span>
      <b>"{shown.cut.shape.label} " <span style.color={tag_color(shown.id)}>{shown.id}</span></b>
      " "
      <small>"grain {degrees(shown.grain())}°"</small>
    </span>
  </button>
}

view FilmRow(window: board, shown: Film) {
  live is_locked = window.stack.locked.has(shown.id)

  <FilmButton window={window} shown={shown}/>
  <button
    class="icon ghost"
    aria-label="Turn {shown.name()} counterclockwise"
    disabled={@is_locked}
    on.click={window.turn(shown.id, -1)}
  >
    <Icon name={icons.rotate_ccw}/>
  </button>
  <button
    class="icon ghost"
    aria-label="Turn {shown.name()} clockwise"
    disabled={@is_locked}
    on.click={window.turn(shown.id, 1)}
  >
    <Icon name={icons.rotate_cw}/>
  </button>
  if not window.is_workshop {
    <button
      class="icon ghost padlock"
      class.locked={@is_locked}
      aria-label="{if @is_locked { "Unlock" } else { "Lock" }} {shown.name()}"
      on.click={window.toggle_lock(shown.id)}
    >
      <Icon name={if @is_locked { icons.lock } else { icons.lock_open }}/>
    </button>
  }
  if window.has_sill {
    <button
      class="ghost to-sill"
      aria-label="Put {shown.name()} on the sill"
      on.click={window.put_on_sill(shown.id)}
    >
      "Put on the sill"
    </button>
  }
}
