// The dialog that says how to play.
import widgets/dialog
import widgets/shortcuts
import ../rules/drive { teeth_needed }
import ../state/keys

pub view Help(on.close) {
  <dialog.Dialog class="help" aria-label="How to play" on.close={on.close()}>
    <h2 tabindex="-1" autofocus>"How to play"</h2>
    <ol>
      <li>
        <b>"Sketch a loop"</b>
        " that touches the crank and every toy. It snaps tight when you let go, and may not cross"
        " itself."
      </li>
      <li>
        <b>"Pick a side."</b>
        " The crank turns clockwise, and so does all that's on its side of the chain. Orange toys"
        " belong there, and blue toys on the other side."
      </li>
      <li>
        <b>"Get a grip."</b>
        " A sprocket skips unless {teeth_needed} teeth are in the chain, and the number beside it"
        " counts them. Gray idlers only steer, so they may skip or be left out."
      </li>
      <li><b>"Mind the links."</b>" A loop that needs more than you have won't close."</li>
      <li>
        <b>"Turn the crank,"</b>
        " with the button or by winding its red handle. To mend a mistake, drag a piece of the"
        " chain over a sprocket."
      </li>
      <li>
        <b>"Try for fewer links."</b>
        " Each window keeps the shortest chain that you've won it with. Best, the button with the"
        " trophy, puts that chain back, and Undo takes it off again."
      </li>
    </ol>
    <h3>"With a keyboard"</h3>
    <p>
      "Tab to the wall, and move with the arrow keys. Space presses down, and Space again lets go."
    </p>
    <shortcuts.Sheet commands={keys.commands}/>
    <footer><button class="primary" on.click={on.close()}>"Got it"</button></footer>
  </dialog.Dialog>
}
