import icons { Icon }
import widgets/shortcuts
import widgets/toasts
import widgets/tooltips
import ../board { board }
import ../keys { Action }
import ../plane { Point }
import ../sound
import ./help { Help }
import ./scrolling { staying_still }

// What's round every screen.
pub view Shell(title: Str, children: view(), ...div) {
  <div class="page dark" ...>
    <title>"{title} · Signals in the Window"</title>
    <TopBar/>
    children()
    <tooltips.Tooltips/>
    <toasts.ToastList/>
  </div>
}

// A screen with a window to work on.
pub view Room(title: Str, window: board, children: view(), ...main) {
  var listener = shortcuts.Listener()
  live still = staying_still(window)

  fn run(command: Action) {
    match command {
      :choose(id) => if window.stack.anywhere(id) is not none { window.select(id) }
      :turn(steps) => window.turn(window.selected else return, steps)
      :move(places) => {
        id = window.selected else return
        window.move(id, (window.stack.place_of(id) else return) + places)
      }
      :exchange => {
        id = window.selected else return
        if window.stack.film(id) is none { window.hang(id) } else { window.put_on_sill(id) }
      }
      :toggle_lock => if not window.is_workshop { window.toggle_lock(window.selected else return) }
      :look(way) => window.look_at(window.probe.map(spot => spot + way) else Point(0, 0))
      :back => window.step_back()
      :forward => window.step_forward()
      :dismiss => if window.has_gesture { window.cancel_gesture() } else { window.look_at(none) }
    }
  }

  <Shell
    title={title}
    on.keydown={if @listener.press(event, keys.all) is some(command) { run(command) }}
  >
    <main
      class="room"
      class.frozen={@still.frozen_height is not none}
      style.height={if @still.frozen_height is some(height) { "{height}px" } else { "auto" }}
      ...
    >
      children()
    </main>
  </Shell>
}

view TopBar() {
  var shows_help = false
  live sound_label = if sound.is_muted { "Turn the sound on" } else { "Turn the sound off" }

  <nav class="top">
    <a class="wordmark" href="?view=today">"Signals in the Window"</a>
    <a class="button ghost" href="?view=street" aria-label="Mornings">
      <Icon name={icons.sunrise}/>
      <span class="wide-only">"Mornings"</span>
    </a>
    <a class="button ghost" href="?view=workshop" aria-label="Cut your own">
      <Icon name={icons.scissors}/>
      <span class="wide-only">"Cut your own"</span>
    </a>
    <button class="ghost" aria-label="How it works" on.click={@shows_help = true}>
      <Icon name={icons.circle_question_mark}/>
      <span class="wide-only">"How it works"</span>
    </button>
    <button
      class="icon ghost"
      aria-label={@sound_label}
      data-tip={@sound_label}
      on.click={sound.toggle()}
    >
      <Icon name={if sound.is_muted { icons.volume_x } else { icons.volume_2 }}/>
    </button>
  </nav>
  if @shows_help { <Help on.close={@shows_help = false}/> }
}
