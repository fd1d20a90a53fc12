import ../board { board }
import ../mornings { neighbor }
import ../paint/glass { Glass }
import ../pane { Pane }
import ../puzzle { Puzzle }
import ./film_list { FilmList, UndoButtons }
import ./patch_list { PatchList }

pub view Play(puzzle: Puzzle) {
  live window = board(puzzle.start)
  live is_lit = puzzle.sign.is_lit_by(@window.stack)

  <main class="room" class.lit={@is_lit}>
    <div class="column">
      <section class="request">
        <div class="across"><Glass pane={Pane(puzzle.sign.answer)}/></div>
        <div class="note">
          <h1>{puzzle.title}</h1>
          <p>{puzzle.note}</p>
        </div>
      </section>
      <PatchList patches={puzzle.sign.patches} pane={@window.pane}/>
    </div>
    <div class="column">
      <div class="frame"><Glass pane={@window.pane}/></div>
    </div>
    <div class="column">
      <section class="advice" role="status">
        if @is_lit {
          <h2>"The sign is lit!"</h2>
          <p>"{neighbor} waves. “{puzzle.reply}”"</p>
        } else {
          <p>{puzzle.tip}</p>
        }
      </section>
      <FilmList window={@window}/>
      <div class="tools">
        <UndoButtons window={@window}/>
        <button
          class="ghost"
          disabled={@window.stack == puzzle.start}
          on.click={@window.change_to(puzzle.start)}
        >
          "Start over"
        </button>
      </div>
    </div>
  </main>
}
