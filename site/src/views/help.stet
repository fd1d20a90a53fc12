import widgets/dialog
import widgets/shortcuts
import ../angle { Gap, degrees, quarter_turn }
import ../keys
import ../pane { Pane, Stage }
import ../plane { Point }
import ../puzzle { piece, stack_of_pieces }
import ./side_view { Stages }

pub view Help(on.close) {
  var slant: Gap = 3

  <dialog.Dialog class="help" aria-label="About the films" on.close={on.close()}>
    <h2>"How it works"</h2>
    <p>
      "Copy the sign in your neighbor's window. Drag a film or its numbered handle to turn it, 15° "
      "at a time, and drag the stack to reorder it. The sign lights when every lettered patch has "
      "the brightness that it wants."
    </p>
    <p>
      "Each film has a grain. The first film passes half of the daylight, and each later one passes "
      "less the further its grain is from the film just before. Two crossed films give black. But "
      "slip a third between them, and the light comes back:"
    </p>
    <div class="side-view"><Stages stages={three_films(@slant)}/></div>
    <label>
      "The middle film's grain: {degrees(@slant)}°"
      <input type="range" min="0" max={quarter_turn} value={edit @slant}/>
    </label>
    <p>
      "Some signs come with spare films, and too few hooks to hang them all. A film on the sill "
      "changes no light. A number key chooses any film, and H hangs it or puts it on the sill."
    </p>
    <p>
      "In a puzzle, a film's padlock keeps it as you turned it, and drags pass through it. L locks "
      "or unlocks the chosen film."
    </p>
    <details>
      <summary>"Keyboard"</summary>
      <p>"Press a film's number to choose it."</p>
      <shortcuts.Sheet commands={keys.listed}/>
      <p>
        "The side view takes finer steps with "
        <shortcuts.KeyCaps keys="mod+shift+left"/>
        " and so on."
      </p>
    </details>
    <footer><button class="primary" on.click={on.close()}>"Got it"</button></footer>
  </dialog.Dialog>
}

fn three_films(slant: Gap) -> List<Stage> {
  pieces = [piece(1, :disc), piece(2, :disc, grain: slant), piece(3, :disc, grain: quarter_turn)]
  Pane(stack_of_pieces(pieces)).stages_at(Point(0, 0))
}
