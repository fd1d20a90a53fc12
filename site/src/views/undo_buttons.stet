import icons { Icon }
import ../board { board }

pub view UndoButtons(window: board) {
  <button
    class="icon ghost"
    aria-label="Undo"
    data-tip="Undo"
    disabled={not window.can_undo}
    on.click={window.step_back()}
  >
    <Icon name={icons.undo_2}/>
  </button>
  <button
    class="icon ghost"
    aria-label="Redo"
    data-tip="Redo"
    disabled={not window.can_redo}
    on.click={window.step_forward()}
  >
    <Icon name={icons.redo_2}/>
  </button>
}
