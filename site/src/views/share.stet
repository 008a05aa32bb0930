// Sending the bench to a friend.
import browser
import icons { Icon }
import widgets/dialog
import ../rules/address { code_for }
import ../state/workshop
import ./words

pub view Share() {
  var is_open = false

  // Another tab may take the best chain away while the address is showing.
  task close_if_lacking {
    run while workshop.offer is :lacks(_)

    @is_open = false
  }

  <div class="share">
    <p id="share-note">{words.offered(workshop.offer)}</p>
    <button
      class="primary"
      aria-describedby="share-note"
      disabled={workshop.offer is :lacks(_)}
      on.click={@is_open = true}
    >
      <Icon name={icons.send}/>"Share"
    </button>
  </div>
  if @is_open and workshop.offer is :ready(chain) {
    code = code_for(workshop.bench.name, workshop.bench.puzzle, chain)
    <Address code={code} key={code} on.close={@is_open = false}/>
  }
}

view Address(code: Str, on.close) {
  var address = "{window.origin}/#{code}"
  var notice = ""

  action copy_address() {
    skip if running

    is_copied = await Clipboard.write(@address)
    @notice = if is_copied {
      "Copied."
    } else {
      "This browser wouldn't copy it. Select it, and copy it yourself."
    }
  }

  <dialog.Dialog class="address" aria-label="Share this window" on.close={on.close()}>
    <h2>"Share this window"</h2>
    <p>
      "Send this address to a friend. It opens the window just as it is now, whatever you build next."
    </p>
    <textarea aria-label="Address" readonly value={@address}></textarea>
    <footer>
      <p role="status">{@notice}</p>
      <button on.click={on.close()}>"Close"</button>
      <button class="primary" autofocus on.click={copy_address()}>
        <Icon name={icons.copy_icon}/>"Copy"
      </button>
    </footer>
  </dialog.Dialog>
}
