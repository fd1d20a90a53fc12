import ../band { percent_text }
import ../board { board }
import ../sign { Patch, Reading, Verdict, count_right, measure, patch_letter }
import ./scrolling { show_row }

pub view PatchList(window: board, patches: List<Patch>) {
  live right = count_right(patches, window.pane)

  <section class="patches">
    <h2>"Patches " <small>"{@right} of {patches.size} right"</small></h2>
    <ul>
      for i, patch in patches key i {
        <li><PatchRow window={window} patch={patch} letter={patch_letter(i)}/></li>
      }
    </ul>
  </section>
}

view PatchRow(window: board, patch: Patch, letter: Str) {
  live verdict = patch.judge(window.pane)

  fn open() {
    window.look_at(patch.spot.point())
    show_row("patch-{letter}")
  }

  <button
    id="patch-{letter}"
    class="plain patch"
    class.right={@verdict == :right}
    aria-pressed={window.probe == patch.spot.point()}
    on.click={open()}
  >
    <b class="letter">{letter}</b>
    <span class="wanted">" wants {patch.band.text()} "</span>
    <span class="reading">"{reading_text(measure(window.pane, patch.spot))} "</span>
    <span class="verdict">{verdict_text(@verdict)}</span>
  </button>
}

fn reading_text(reading: Reading) -> Text {
  if reading.darkest == reading.brightest { percent_text(reading.darkest) } else { "mixed" }
}

table verdict_text(verdict: Verdict) -> Str {
  :right      => "just right"
  :too_dark   => "too dark"
  :too_bright => "too bright"
  :split      => "on an edge"
}
