// Sending a homemade sign.
import browser
import icons { Icon }
import storage
import widgets/dialog
import ../design { Draft }
import ../postcard { Note, Postcard, max_note_length }
import ../sign { Spot, patch_letter }

live note = storage.slot<Note>("note", "")

pub view SendButton(work: Draft) {
  var is_open = false

  <button class="primary end" on.click={@is_open = true}><Icon name={icons.send}/>"Send it"</button>
  if @is_open {
    <dialog.Dialog aria-label="Send your sign" on.close={@is_open = false}>
      card = Postcard { design: copy work, note: @note.value }
      match card.offer() {
        :on_edges(spots) => {
          <h2>{edge_warning(spots, work.spots)}</h2>
          <p>"Your friend needs one brightness to match. Move a film or unmark the patch."</p>
          <footer><button on.click={@is_open = false}>"Close"</button></footer>
        }
        :no_puzzle => {
          <h2>"It isn't a puzzle yet"</h2>
          if work.stack.sill.is_empty() {
            <p>
              "A friend would have nothing to do. Mark a spot where two films overlap, or "
              "press “Choose for me”."
            </p>
          } else {
            <p>"A bare window would light it. Mark a spot that a hanging film covers."</p>
          }
          <footer><button on.click={@is_open = false}>"Close"</button></footer>
        }
        :link(code) => <Envelope code={code} on.close={@is_open = false}/>
      }
    </dialog.Dialog>
  }
}

fn edge_warning(on_edges: [Spot], marked: [Spot]) -> Text {
  var letters = List<Text>()
  for i, spot in marked {
    if on_edges.has(spot) { letters.push(patch_letter(i)) }
  }

  last = letters.pop() else panic("no patch is on an edge")
  if letters.is_empty() { return "Patch {last} is on an edge" }
  "Patches {letters.join(", ")} and {last} are each on an edge"
}

view Envelope(code: Str, on.close) {
  var home = "{window.location.origin}{window.location.pathname}"
  var outcome = ""
  live link = "{@home}?sign={code}"

  fn reword(words: Note) {
    @note.set(words)
    @outcome = ""
  }

  fn copy_link() {
    is_copied = await Clipboard.write(@link)
    @outcome = if is_copied {
      "Copied."
    } else {
      "This browser wouldn't copy it, so copy it by hand."
    }
  }

  <h2>"Send your sign"</h2>
  <p>"Whoever opens this link gets your films in a muddle, and your sign to light."</p>
  <label>
    "A note to go with it"
    <input maxlength={max_note_length} value={@note.value} on.input={reword(value)}/>
  </label>
  <label>"Link" <input readonly value={@link}/></label>
  <p role="status">{@outcome}</p>
  <footer>
    <button class="ghost" on.click={on.close()}>"Close"</button>
    <a class="button" href="?sign={code}">"Try it"</a>
    <button class="primary" on.click={await copy_link()}>"Copy the link"</button>
  </footer>
}
