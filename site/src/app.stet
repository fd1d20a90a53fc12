import ./mornings
import ./paint/glass { Glass }
import ./pane { Pane }

view Page() {
  <main>
    <Glass pane={Pane(mornings.all[11].puzzle().sign.answer)}/>
  </main>
}
