import icons { Icon }
import ../bench { Bench }
import ../board { board }
import ../design { Design }
import ../paint/glass { Glass }
import ../paint/house { HouseAcross }
import ../pane { Pane }
import ../puzzle { Puzzle }
import ../sound { chiming }
import ../stack { Stack }
import ./film_list { FilmList }
import ./hints { HintCard, hinting }
import ./patch_list { PatchList }
import ./scrolling { following }
import ./shell { Room }
import ./side_view { SideView }
import ./undo_buttons { UndoButtons }
import ./window_frame { WindowFrame }

// `kept` is the window as any tab last saved it. `children` says where to go once the sign is lit.
pub view Play(puzzle: Puzzle, kept: Stack, byline: Str, children: view(), on.arrange: Stack) {
  live window = board(Bench.for_puzzle(puzzle, kept), on.arrange: note_move(value.stack))

  tested claim @window.shown.fits(puzzle.sign.answer)

  // A drag that passes through the answer doesn't light the sign, and one that leaves it puts it
  // out.
  live is_lit = @window.shown == @window.stack and puzzle.sign.is_lit_by(@window.stack)

  live hints = hinting(@window, puzzle.sign)
  live chimes = chiming(@window, puzzle.sign)
  live _ = following(@window, () => @is_lit)

  fn note_move(arranged: Stack) {
    @hints.withdraw()
    @chimes.hear_move(kept, arranged)
    on.arrange(arranged)
  }

  task catch_up {
    restart on kept

    if kept == @window.stack { return }
    @window.adopt(Design { ..@window.work, stack: kept })
    @hints.withdraw()
  }

  <Room title={puzzle.title} window={@window} class="puzzle" class.lit={@is_lit}>
    <div class="column">
      <Request puzzle={puzzle} byline={byline} is_answered={@is_lit}/>
      <PatchList window={@window} patches={puzzle.sign.patches}/>
    </div>
    <div class="column">
      <div class="in-sight">
        <WindowFrame window={@window} patches={puzzle.sign.patches} is_bare={@is_lit}/>
      </div>
      <SideView window={@window} patches={puzzle.sign.patches}/>
    </div>
    <div class="column">
      <p class="tip">{puzzle.tip}</p>
      <FilmList window={@window}/>
      <div class="foot">
        <div class="tools">
          <UndoButtons window={@window}/>
          <button
            class="ghost"
            disabled={@window.stack == puzzle.start}
            on.click={@window.start_over()}
          >
            "Start over"
          </button>
          <button class="end" disabled={@is_lit} on.click={@hints.ask()}>
            <Icon name={icons.lightbulb}/>"Hint"
          </button>
        </div>
        <div class="news" role="status" tabindex="-1">
          if @is_lit {
            <section class="cheer">
              <h2>"The sign is lit!"</h2>
              <p>"“{puzzle.reply}”"</p>
              children()
            </section>
          } else if @hints.offered is some(offered) {
            <HintCard window={@window} offered={offered}/>
          }
        </div>
      </div>
    </div>
  </Room>
}

view Request(puzzle: Puzzle, byline: Str, is_answered: Bool) {
  <section class="request">
    <div class="across">
      <HouseAcross is_answered={is_answered}/>
      <Glass pane={Pane(puzzle.sign.answer)}/>
    </div>
    <div class="note">
      <small>{byline}</small>
      <h1>{puzzle.title}</h1>
      <p>{puzzle.note}</p>
    </div>
  </section>
}
