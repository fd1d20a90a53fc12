import widgets/tooltips
import ./mornings
import ./views/play { Play }

view Page() {
  <div class="page dark">
    <header class="top"><span class="wordmark">"Signals in the Window"</span></header>
    <Play puzzle={mornings.all[0].puzzle()}/>
    <tooltips.Tooltips/>
  </div>
}
