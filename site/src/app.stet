import router
import site
import ./mornings { MorningNumber }
import ./saved
import ./views/morning { MorningScreen }
import ./views/received { Received }
import ./views/street { Street }
import ./views/workshop { Workshop }

// Screens are told apart by the query string alone, so the page works in any folder of any host.
const config = site.Config {
  base: "./",
  stylesheets: [
    "style.css", "styles/window.css", "styles/request.css", "styles/patches.css",
    "styles/stack.css", "styles/workshop.css", "styles/small_screens.css",
  ],
}

type Screen = today | morning(MorningNumber) | street | workshop | received(code: Text)

live screen = read_address()

fn read_address() -> Screen {
  if router.query("sign") is some(code) { return :received(code) }
  if router.query("view") == "street" { return :street }
  if router.query("view") == "workshop" { return :workshop }
  number = router.query("morning")?.to_int() else return :today
  :morning(MorningNumber.of(number) else return :today)
}

view Page() {
  match @screen {
    :today => <Today/>
    :morning(number) => <MorningScreen number={number}/>
    :street => <Street/>
    :workshop => <Workshop/>
    :received(code) => <Received code={code}/>
  }
}

// The morning is chosen once, so that it doesn't vanish at the moment when it's lit.
view Today() {
  var due = saved.so_far.first_unlit()

  if @due is some(number) { <MorningScreen number={number}/> } else { <Street/> }
}
