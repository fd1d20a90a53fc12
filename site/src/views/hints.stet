// The hint that's on offer, and the card that shows it.
import ../board { board }
import ../hint { Hint, next_hint }
import ../sign { Sign }

pub helper hinting(window: board, target: Sign) {
  pub var offered: Hint? = none

  pub fn ask() {
    found = next_hint(target, window.stack) else return
    window.select(found.subject().id)
    @offered = found
  }

  // A hint is out of date once the window has changed.
  pub fn withdraw() { @offered = none }
}

pub view HintCard(window: board, offered: Hint) {
  <p class="hint">
    <span>{offered.text(locked: window.stack.locked)}</span>
    <button autofocus on.click={window.follow(offered)}>"Show me"</button>
  </p>
}
