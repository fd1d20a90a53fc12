import ../board { board }
import ../paint/glass { Glass }
import ../paint/house { HouseAcross }
import ../pane { Pane }
import ../puzzle { Puzzle }
import ../stack { Stack }
import ./film_list { FilmList, UndoButtons }
import ./patch_list { PatchList }
import ./side_view { SideView }
import ./window_frame { WindowFrame }

// `children` says where to go once the sign is lit.
pub view Play(puzzle: Puzzle, first: Stack, byline: Str, children: view(), on.arrange: Stack) {
  live window = board(first, on.arrange: on.arrange(value))

  // A sign isn't lit by a drag that passes through it, and doesn't stay lit during one that leaves
  // it.
  live is_lit = @window.shown == @window.stack and puzzle.sign.is_lit_by(@window.stack)

  <title>"{puzzle.title} · Signals in the Window"</title>
  <main class="room" class.lit={@is_lit}>
    <div class="column">
      <section class="request">
        <div class="across">
          <HouseAcross is_answered={@is_lit}/>
          <Glass pane={Pane(puzzle.sign.answer)}/>
        </div>
        <div class="note">
          <small>{byline}</small>
          <h1>{puzzle.title}</h1>
          <p>{puzzle.note}</p>
        </div>
      </section>
      <PatchList window={@window} patches={puzzle.sign.patches}/>
    </div>
    <div class="column">
      <WindowFrame window={@window} patches={puzzle.sign.patches} is_bare={@is_lit}/>
      <SideView window={@window} patches={puzzle.sign.patches}/>
    </div>
    <div class="column">
      <p class="tip">{puzzle.tip}</p>
      <FilmList window={@window}/>
      <div class="tools">
        <UndoButtons window={@window}/>
        <button
          class="ghost"
          disabled={@window.stack == puzzle.start}
          on.click={@window.change_to(puzzle.start)}
        >
          "Start over"
        </button>
      </div>
      <div class="news" role="status">
        if @is_lit {
          <section class="cheer">
            <h2>"The sign is lit!"</h2>
            <p>"“{puzzle.reply}”"</p>
            children()
          </section>
        }
      </div>
    </div>
  </main>
}
