// The films that someone is working on, their history, and the gesture that's under way.
import extra/undo
import ./film { FilmId }
import ./gesture { Gesture, aim, grip_at }
import ./pane { Pane }
import ./plane { Point }
import ./sign { Spot }
import ./stack { Stack }

pub helper board(first: Stack, on.arrange: Stack) {
  pub var stack = first
  pub var selected: FilmId? = first.films.last()?.id
  pub var probe: Point? = none  // This is the spot that the side view shows.
  var held: Gesture? = none
  var history = undo.History<Stack>.new()

  // A drag only changes what's shown until it's let go, so canceling one leaves nothing to undo.
  pub live shown = @held?.applied_to(@stack) else @stack
  pub live pane = Pane(@shown)
  pub live is_pressed = @held is not none
  pub live can_undo = @history.can_undo()
  pub live can_redo = @history.can_redo()

  pub fn select(id: FilmId) { @selected = id }

  pub fn look_at(spot: Point?) {
    if spot?.is_on_pane() else true { @probe = spot }
  }

  pub fn turn(id: FilmId, steps: Int) {
    var turned = @stack
    turned.turn(id, steps)
    change_to(turned)
    select(id)
  }

  pub fn move(id: FilmId, to: Int) {
    from = @stack.place_of(id) else return
    if not 0 <= to < @stack.films.size { return }
    var moved = @stack
    moved.move(from, to)
    change_to(moved)
    select(id)
  }

  pub fn change_to(take next: Stack) {
    if next == @stack { return }
    @history.record(@stack)
    @stack = next
    finish_change()
  }

  pub fn step_back() {
    if @history.undo(edit @stack) { finish_change() }
  }

  pub fn step_forward() {
    if @history.redo(edit @stack) { finish_change() }
  }

  fn finish_change() {
    cancel_gesture()
    on.arrange(@stack)
  }

  // A second finger is ignored while the first is down.
  pub fn press(pointer: Int, point: Point) {
    if @held is some(other) and other.pointer != pointer { return }
    @held = Gesture { pointer, grip: grip_at(@pane, point, @selected), from: point, to: point }
  }

  pub fn drag(pointer: Int, point: Point) {
    before = gesture_of(pointer) else return
    after = before.moved_to(point)
    if after.is_drag and after.grip is :turning(id) { select(id) }
    if after.is_drag and after.grip == :probing { look_at(point) }
    @held = after
  }

  pub fn release(pointer: Int, spots: [Spot]) {
    ended = gesture_of(pointer) else return
    cancel_gesture()
    if ended.grip is :turning(id) { select(id) }
    if ended.is_drag {
      change_to(ended.applied_to(@stack))
    } else {
      look_at(aim(ended.from, spots))
    }
  }

  pub fn cancel_gesture() { @held = none }

  fn gesture_of(pointer: Int) -> Gesture? {
    if @held?.pointer == pointer { @held } else { none }
  }
}
