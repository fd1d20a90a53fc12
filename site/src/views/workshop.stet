// Where the player cuts a sign of their own.
import storage
import ../bench { Bench }
import ../board { board }
import ../design { Design, Draft }
import ../puzzle { piece, stack_of_pieces }
import ../sign { Patch }
import ../stack { Stack }
import ./film_list { FilmList }
import ./marking { Marking }
import ./scissors { CutControls, ShapeTray }
import ./sending { SendButton }
import ./shell { Room }
import ./side_view { SideView }
import ./undo_buttons { UndoButtons }
import ./window_frame { WindowFrame }

// A first visit begins with something to take apart.
const sample = [
  piece(1, :sun, radius: 96),
  piece(2, :leaf, radius: 66, turn: 3, grain: 2),
  piece(3, :leaf, radius: 66, turn: 21, grain: 4),
  piece(4, :disc, radius: 70, turn: 12, grain: 6),
]

pub view Workshop() {
  live draft = storage.slot<Draft>(
    "draft",
    Design { stack: stack_of_pieces(sample) },
    on.outside_change: catch_up(),
  )
  live window = board(Bench.for_workshop(@draft.value), on.arrange: @draft.set(value))
  live patches = @window.work.spots.map(spot => Patch.matching(@window.pane, spot))
  live on_edges = @window.work.spots.filter(spot => spot.is_on_edge(@window.pane))

  fn catch_up() { @window.adopt(@draft.value) }

  <Room title="Cut your own" window={@window}>
    <div class="column">
      <ShapeTray window={@window}/>
      <Marking window={@window} patches={@patches} on_edges={@on_edges}/>
    </div>
    <div class="column">
      <WindowFrame window={@window} patches={@patches} on_edges={@on_edges}/>
      <SideView window={@window} patches={@patches} on_edges={@on_edges}/>
    </div>
    <div class="column">
      <CutControls window={@window}/>
      <FilmList window={@window}/>
      <div class="tools">
        <UndoButtons window={@window}/>
        <button class="ghost" on.click={@window.change_to(Design { stack: Stack() })}>
          "Clear"
        </button>
        <SendButton work={@window.work}/>
      </div>
    </div>
  </Room>
}
