// The question that's asked before a builder's work is discarded.
import widgets/dialog
import ../state/workshop
import ../state/workshop { Question }
import ./words

pub view Asking(question: Question) {
  // The click that asked may be the first of several, however slow they are.
  fn answer(event: PointerEvent, goes_ahead: Bool) {
    if event.click_count < 2 { workshop.answer(goes_ahead) }
  }

  (title, detail, accept) = words.asked(question)

  <dialog.AlertDialog
    class="question"
    aria-labelledby="question"
    aria-describedby="at-stake"
    on.close={workshop.answer(false)}
    on.mousedown={if event.click_count >= 2 { event.prevent_default() }}
  >
    <h2 id="question">{title}</h2>
    <p id="at-stake">{detail}</p>
    <footer>
      <button autofocus on.click={answer(event, false)}>"Cancel"</button>
      <button class="danger" on.click={answer(event, true)}>{accept}</button>
    </footer>
  </dialog.AlertDialog>
}
