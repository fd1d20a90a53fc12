// The films that someone is working on, and their history.
import extra/undo
import ./film { FilmId }
import ./pane { Pane }
import ./stack { Stack }

pub helper board(first: Stack, on.arrange: Stack) {
  pub var stack = first
  pub var selected: FilmId? = first.films.last()?.id
  var history = undo.History<Stack>.new()

  pub live pane = Pane(@stack)
  pub live can_undo = @history.can_undo()
  pub live can_redo = @history.can_redo()

  pub fn select(id: FilmId) { @selected = id }

  pub fn turn(id: FilmId, steps: Int) {
    var turned = @stack
    turned.turn(id, steps)
    change_to(turned)
    select(id)
  }

  pub fn move(id: FilmId, to: Int) {
    from = @stack.place_of(id) else return
    if not 0 <= to < @stack.films.size { return }
    var moved = @stack
    moved.move(from, to)
    change_to(moved)
    select(id)
  }

  pub fn change_to(take next: Stack) {
    if next == @stack { return }
    @history.record(@stack)
    @stack = next
    on.arrange(@stack)
  }

  pub fn step_back() {
    if @history.undo(edit @stack) { on.arrange(@stack) }
  }

  pub fn step_forward() {
    if @history.redo(edit @stack) { on.arrange(@stack) }
  }
}
