// The sill under the window: a line on how things stand, and the controls.
import ../rules/chain { Refusal }
import ../state/game
import ../state/hand

pub view Sill() {
  <div class="sill"><p role="status">{status()}</p></div>
}

fn status() -> Text {
  if hand.gesture is :sketching(_) { return "Let go to close the loop and pull it tight." }
  if game.rejected is some(rejected) { return explain(rejected.refusal) }
  drive = game.transmission else return "Press on the wall, and drag to sketch a loop."
  missing = drive.links_needed - drive.links_supplied
  if missing > 0 {
    return "The ends don't meet. Find a way that's {missing.with_noun("link", "links")} shorter."
  }

  "The chain is on."
}

table explain(refusal: Refusal) -> Str {
  :hooks_too_little => "That loop fell off. It has to go around two sprockets or more."
  :tangled(_)       => "Pulled tight, that loop would run into itself at the red ring."
  :jumped           => "That loop wouldn't stay on. Try sketching it again."
}
