import ../band { percent_text }
import ../pane { Pane }
import ../sign { Patch, Reading, Verdict, measure, patch_letter }

pub view PatchList(patches: List<Patch>, pane: Pane) {
  live verdicts = patches.map(patch => patch.judge(pane))

  <section class="patches">
    <h2>
      "Patches " <small>"{@verdicts.count(it => it == :right)} of {patches.size} right"</small>
    </h2>
    <ul>
      for i, patch in patches key i {
        <li class="patch" class.right={@verdicts[i] == :right}>
          <b class="letter">{patch_letter(i)}</b>
          <span class="wanted">" wants {patch.band.text()} "</span>
          <span class="reading">"{reading_text(measure(pane, patch.spot))} "</span>
          <span class="verdict">{verdict_text(@verdicts[i])}</span>
        </li>
      }
    </ul>
  </section>
}

fn reading_text(reading: Reading) -> Text {
  if reading.darkest == reading.brightest { percent_text(reading.darkest) } else { "mixed" }
}

table verdict_text(verdict: Verdict) -> Str {
  :right      => "just right"
  :too_dark   => "too dark"
  :too_bright => "too bright"
  :split      => "on an edge"
}
