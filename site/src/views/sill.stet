// The sill under the window: a line on how things stand, and the controls.
import icons { Icon }
import ../state/crank
import ../state/game
import ../state/hand
import ./words

pub view Sill() {
  <div class="sill">
    <p role="status">{status()}</p>
    <div class="controls">
      <Tool label="Undo" disabled={not game.can_undo} on.click={game.take_back()}>
        <Icon name={icons.undo_2}/>
      </Tool>
      <Tool label="Best" disabled={not game.can_fit_best} on.click={game.fit_best()}>
        <Icon name={icons.trophy}/>
      </Tool>
      <Tool label="Clear" disabled={game.fitted is none} on.click={game.clear()}>
        <Icon name={icons.eraser}/>
      </Tool>
      if game.place != :bench {
        <Tool label="Hint" disabled={not game.has_more_hints} on.click={game.ask_for_hint()}>
          <Icon name={icons.lightbulb}/>
        </Tool>
      }
      <button class="go" disabled={game.fitted is none} on.click={game.toggle_crank()}>
        <Icon name={if crank.is_running { icons.pause } else { icons.rotate_cw }}/>
        if crank.is_running { "Stop the crank" } else { "Turn the crank" }
      </button>
    </div>
  </div>
}

view Tool(label: Str, children: view(), ...button) {
  <button aria-label={label} ...>children()<span class="wide-only">{label}</span></button>
}

fn status() -> Text {
  if hand.gesture is :sketching(_) { return "Let go to close the loop and pull it tight." }
  if hand.is_threading {
    return if hand.preview is none {
      "The chain can't go there."
    } else {
      "Pull the chain over a sprocket, and let go."
    }
  }

  if game.rejected is some(rejected) { return words.refused(rejected.refusal) }
  if not game.losses.is_empty() { return game.losses.map(loss => "{words.lost(loss)}").join(" ") }
  if not game.puzzle.has_toy() { return "A wall with no toy can't be won. Add one in Build." }
  drive = game.transmission else return "Press on the wall, and drag to sketch a loop."
  if drive.stall() is some(stall) { return words.stalled(stall, drive) }
  if game.is_won { return "Everything turns the right way!" }
  if not crank.has_turned_once {
    return "The chain is on. Turn the crank, and watch the toys."
  }

  wrong = game.outcomes.count(outcome => outcome != :right)
  "{wrong.with_noun("toy has", "toys have")} gone wrong. Drag the chain to change it, or sketch anew."
}
