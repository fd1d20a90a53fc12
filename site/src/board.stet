// The window that someone is working on, its history, and the gesture that's under way.
import extra/undo
import ./bench { Bench }
import ./design { Design }
import ./film { FilmId }
import ./gesture { Gesture, Pixel, aim, grip_at }
import ./hint { Hint }
import ./pane { Pane }
import ./plane { Point }
import ./stack { Stack }

pub helper board(first: Bench, on.arrange: Design) {
  var current = first
  pub var probe: Point? = none  // This is the spot that the side view shows.
  pub var looks = 0  // This counts each time that a spot is asked for, even if it's the same one.
  var chosen: FilmId? = none
  var history = undo.History<Bench>.new()

  // One pointer at a time has a gesture, which a key or another move can cancel.
  var current_gesture: Gesture? = none

  // Every pointer on the glass, even a second finger, or one whose gesture has been canceled.
  var pointers_down = Set<Int>()

  // Where a slide began, for as long as it's somewhere else. It enters the history when it ends.
  var slid_from: Bench? = none

  pub live work = @current.design
  pub live stack = @work.stack
  pub live is_workshop = @current.is_workshop()
  pub live has_sill = @current.has_sill()
  pub live free_hooks = @current.free_hooks()

  pub live selected: FilmId? = if @chosen is some(id) and @stack.anywhere(id) is not none {
    id
  } else {
    (@stack.films.last() else @stack.sill.first())?.id
  }

  // A drag only changes what's shown until it's let go, so canceling one leaves nothing to undo.
  pub live shown = match @current_gesture {
    some(held) => @current.dragged(held).design.stack
    none => @stack
  }

  pub live pane = Pane(@shown)
  pub live has_gesture = @current_gesture is not none
  pub live has_pointers_down = not @pointers_down.is_empty()

  pub live can_undo = @slid_from is not none or @history.can_undo()
  pub live can_redo = @slid_from is none and @history.can_redo()

  pub fn select(id: FilmId) { @chosen = id }

  pub fn look_at(spot: Point?) {
    if spot is some(point) and not point.is_on_pane() { return }
    @probe = spot
    if spot is not none { @looks += 1 }
  }

  pub fn turn(id: FilmId, steps: Int) {
    step_to(@current.turned(id, steps))
    select(id)
  }

  pub fn move(id: FilmId, to: Int) {
    from = @stack.place_of(id) else return
    if not 0 <= to < @stack.films.size { return }
    step_to(@current.moved(from, to))
    select(id)
  }

  pub fn hang(id: FilmId) {
    step_to(@current.hung(id))
    select(id)
  }

  pub fn put_on_sill(id: FilmId) {
    step_to(@current.put_on_sill(id))
    select(id)
  }

  pub fn toggle_lock(id: FilmId) {
    step_to(@current.lock_toggled(id))
    select(id)
  }

  pub fn follow(offered: Hint) {
    step_to(@current.hinted(offered))
    select(offered.subject().id)
  }

  pub fn start_over() { step_to(@current.started_over()) }

  // This, `change_to` and `slide_to` are only for the workshop.
  pub fn restack(take films: Stack) { change_to(Design { ..@work, stack: films }) }

  pub fn change_to(take next: Design) { step_to(@current.redesigned(next)) }

  // One slide is one step to undo, however many values it passes through, or none if it ends where
  // it began. A browser doesn't always report the end of a slide, so any other change ends it too.
  pub fn slide_to(take films: Stack) {
    next = @current.redesigned(Design { ..@work, stack: films })
    if next == @current { return }
    began = @slid_from else @current
    @slid_from = if next == began { none } else { began }
    @current = next
    finish_change()
  }

  pub fn end_slide() {
    @history.record(@slid_from else return)
    @slid_from = none
  }

  fn step_to(take next: Bench) {
    if next == @current { return }
    end_slide()
    @history.record(@current)
    @current = next
    finish_change()
  }

  pub fn step_back() {
    end_slide()
    if @history.undo(edit @current) { finish_change() }
  }

  pub fn step_forward() {
    end_slide()
    if @history.redo(edit @current) { finish_change() }
  }

  // Takes up another tab's work, which Undo mustn't then erase.
  pub fn adopt(take theirs: Design) {
    cancel_gesture()
    end_slide()
    @history.clear()
    @current = @current.caught_up(theirs)
  }

  fn finish_change() {
    cancel_gesture()
    on.arrange(@work)
  }

  // A second finger is ignored while the first is down.
  pub fn press(pointer: Int, point: Point, pixel: Pixel) {
    @pointers_down.add(pointer)
    if @current_gesture is some(other) and other.pointer != pointer { return }
    grip = grip_at(@pane, point, @selected, has_loose_pins: @is_workshop, locked: @stack.locked)
    @current_gesture = Gesture { pointer, grip, first_pixel: pixel, from: point, to: point }
  }

  pub fn drag(pointer: Int, point: Point, pixel: Pixel) {
    moved = gesture_of(pointer)?.moved_to(point, pixel) else return
    @current_gesture = moved
    if not moved.is_drag { return }
    if moved.film() is some(id) { select(id) } else { look_at(point) }
  }

  // `zoom` is that of the patches' letters, or none if they aren't drawn.
  pub fn release(pointer: Int, zoom: F64?) {
    _ = @pointers_down.swap_remove(pointer)
    ended = gesture_of(pointer) else return
    cancel_gesture()
    if not ended.is_drag { return touch(ended.from, zoom) }
    if ended.film() is some(id) { select(id) }
    step_to(@current.dragged(ended))
  }

  // Unlike a drag, a touch doesn't pass through a locked film, which can still be chosen.
  fn touch(point: Point, zoom: F64?) {
    if grip_at(@pane, point, @selected) is :turning(id) { select(id) }
    look_at(aim(point, @pane, @work.spots, zoom))
  }

  // The browser has taken a pointer away, and won't say when it's let go.
  pub fn lose(pointer: Int) {
    _ = @pointers_down.swap_remove(pointer)
    cancel_gesture()
  }

  pub fn cancel_gesture() { @current_gesture = none }

  fn gesture_of(pointer: Int) -> Gesture? {
    if @current_gesture?.pointer == pointer { @current_gesture } else { none }
  }
}
