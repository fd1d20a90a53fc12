// The workshop's controls for the patches that a sign is judged by.
import icons { Icon }
import widgets/toasts
import ../board { board }
import ../design { Design, max_draft_spots, nearest_spot }
import ../sign { Patch, Spot, patch_letter }
import ../suggest { mark_telling_spots }

pub view Marking(window: board, patches: List<Patch>, on_edges: List<Spot>) {
  live touched = window.probe.map(point => nearest_spot(point))
  live can_mark = @touched is some(spot) and window.work.can_mark(spot)

  fn mark() {
    var marked = window.work
    marked.mark(@touched else return)
    window.change_to(marked)
    window.look_at(@touched?.point())
  }

  fn mark_for_me() {
    var marked = window.work
    mark_telling_spots(edit marked)
    if marked == window.work { toasts.show("No other spot seems worth marking.") }
    window.change_to(marked)
  }

  fn unmark(spot: Spot) {
    window.change_to(Design { ..window.work, spots: window.work.spots.filter(it => it != spot) })
  }

  <section class="patches">
    <h2>"Patches " <small>"{patches.size} of {max_draft_spots}"</small></h2>
    <p class="aside">"Touch a spot and mark it. A friend will have to match its light."</p>
    <div class="row">
      <button disabled={not @can_mark} on.click={mark()}>"Mark this spot"</button>
      <button disabled={patches.size == max_draft_spots} on.click={mark_for_me()}>
        "Choose for me"
      </button>
    </div>
    <ul class="marks" tabindex="-1">
      for i, patch in patches key i {
        is_on_edge = on_edges.has(patch.spot)
        <li class.right={not is_on_edge}>
          <b class="letter">{patch_letter(i)}</b>
          if is_on_edge { " on an edge" } else { " {patch.band.text()}" }
          <button
            class="icon ghost small"
            aria-label="Unmark patch {patch_letter(i)}"
            on.click={unmark(patch.spot)}
          >
            <Icon name={icons.x}/>
          </button>
        </li>
      }
    </ul>
  </section>
}
