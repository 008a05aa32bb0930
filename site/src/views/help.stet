// The dialog that says how to play.
import widgets/dialog
import widgets/shortcuts
import ../rules/drive { teeth_needed }
import ../rules/limits
import ../state/keys

pub view Help(on.close) {
  <dialog.Dialog class="help" aria-label="How to play" on.close={on.close()}>
    <h2 tabindex="-1" autofocus>"How to play"</h2>
    <ol>
      <li>
        <b>"Sketch a loop"</b>
        " that touches the crank and every toy. It snaps tight when you let go, and may not cross"
        " itself."
      </li>
      <li>
        <b>"Pick a side."</b>
        " The crank turns clockwise, and so does all that's on its side of the chain. Orange toys"
        " belong there, and blue toys on the other side."
      </li>
      <li>
        <b>"Get a grip."</b>
        " A sprocket skips unless {teeth_needed} teeth are in the chain, and the number beside it"
        " counts them. Gray idlers only steer, so they may skip or be left out."
      </li>
      <li><b>"Mind the links."</b>" A loop that needs more than you have won't close."</li>
      <li>
        <b>"Turn the crank,"</b>
        " with the button or by winding its red handle. To mend a mistake, drag a piece of the"
        " chain over a sprocket."
      </li>
      <li>
        <b>"Try for fewer links."</b>
        " Each window keeps the shortest chain that you've won it with. Best, the button with the"
        " trophy, puts that chain back, and Undo takes it off again."
      </li>
    </ol>
    <h3>"The workshop"</h3>
    <ol>
      <li>
        <b>"Build."</b>
        " Choose Workshop under Windows, or copy any window to it. Add toys and up to"
        " {limits.most_idlers} idlers from the tray. Drag a sprocket to move it, or choose it to type"
        " its place, change it or remove it. Their dotted rings mustn't overlap, or go off the wall."
      </li>
      <li>
        <b>"Try."</b>
        " Win your window, which needs a toy."
      </li>
      <li>
        <b>"Tune."</b>
        " When you move a sprocket, the chain and the best one go along and pull tight again. A chain"
        " that would run into itself comes off, and a best one that no longer wins is forgotten. Any"
        " other change to the wall costs both. The line under the wall says when a chain is lost,"
        " and Undo in Build brings it back. Undo asks first if that would discard a best chain that"
        " you've won since."
      </li>
      <li>
        <b>"Share."</b>
        " Once your best chain fits the supply, Share gives an address to send to a friend. Your chain"
        " is the shopkeeper's there. Windows that you've been sent are listed under Windows."
      </li>
    </ol>
    <h3>"With a keyboard"</h3>
    <p>
      "Tab to the wall, and move with the arrow keys. Space presses down, and Space again lets go."
      " In Build, that carries a sprocket, and Delete removes the one that's chosen."
    </p>
    <shortcuts.Sheet commands={keys.commands}/>
    <footer><button class="primary" on.click={on.close()}>"Got it"</button></footer>
  </dialog.Dialog>
}
