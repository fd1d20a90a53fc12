import icons { Icon }
import router
import site
import widgets/tooltips
import ./mornings { MorningNumber }
import ./saved
import ./views/morning { MorningScreen }
import ./views/street { Street }

// Screens are told apart by the query string alone, so the page works in any folder of any host.
const config = site.Config { base: "./" }

type Screen = today | morning(MorningNumber) | street

live screen = read_address()

fn read_address() -> Screen {
  if router.query("view") == "street" { return :street }
  number = router.query("morning")?.to_int() else return :today
  :morning(MorningNumber.of(number) else return :today)
}

view Page() {
  <div class="page dark">
    <TopBar/>
    match @screen {
      :today => <Today/>
      :morning(number) => <MorningScreen number={number}/>
      :street => <Street/>
    }
    <tooltips.Tooltips/>
  </div>
}

view TopBar() {
  <nav class="top">
    <span class="wordmark">"Signals in the Window"</span>
    <a class="button ghost" href="?view=street" aria-label="Mornings">
      <Icon name={icons.sunrise}/>
      <span class="wide-only">"Mornings"</span>
    </a>
  </nav>
}

// The morning is chosen once, so that it doesn't vanish at the moment when it's lit.
view Today() {
  var due = saved.so_far.first_unlit()

  if @due is some(number) { <MorningScreen number={number}/> } else { <Street/> }
}
