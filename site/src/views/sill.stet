// The sill under the window: a line on how things stand, and the controls.
import icons { Icon }
import ../state/controls
import ../state/crank
import ../state/current
import ../state/game
import ../state/hand
import ../state/losses
import ../state/screen
import ../state/shopkeeper
import ../state/winning
import ../state/workshop
import ./words

pub view Sill() {
  // On a phone, the tools may have been scrolled to.
  task show_notice {
    run while workshop.notice is not none
    restart on workshop.notice

    Window.scroll_into_view("status")
  }

  <div class="sill">
    <p id="status" class.notice={workshop.notice is not none} role="status">{status()}</p>
    <div class="controls">
      <Tool label="Undo" disabled={not controls.can_undo} on.click={controls.take_back()}>
        <Icon name={icons.undo_2}/>
      </Tool>
      <Tool label="Best" disabled={not controls.can_fit_best} on.click={controls.fit_best()}>
        <Icon name={icons.trophy}/>
      </Tool>
      <Tool label="Clear" disabled={not controls.can_use_chain} on.click={game.clear()}>
        <Icon name={icons.eraser}/>
      </Tool>
      if current.place != :bench {
        <Tool
          label="Hint"
          disabled={not shopkeeper.has_more_hints}
          on.click={shopkeeper.ask_for_hint()}
        >
          <Icon name={icons.lightbulb}/>
        </Tool>
      }
      <button class="go" disabled={not controls.can_use_chain} on.click={controls.toggle_crank()}>
        <Icon name={if crank.is_running { icons.pause } else { icons.rotate_cw }}/>
        if crank.is_running { "Stop the crank" } else { "Turn the crank" }
      </button>
    </div>
  </div>
}

view Tool(label: Str, children: view(), ...button) {
  <button aria-label={label} ...>children()<span class="wide-only">{label}</span></button>
}

fn status() -> Text {
  if hand.gesture is :sketching(_) { return "Let go to close the loop and pull it tight." }
  if hand.is_threading {
    return if hand.preview is none {
      "The chain can't go there."
    } else {
      "Pull the chain over a sprocket, and let go."
    }
  }

  if hand.carried_breach is some(breach) { return words.breached(breach) }
  if hand.carried is some((_, now)) { return "Let go to hang it at ({now.x}, {now.y})." }
  if game.rejected is some(rejected) { return words.refused(rejected.refusal) }
  var notices = losses.reported.map(loss => "{words.lost(loss)}")
  if workshop.notice is some(notice) { notices.push(words.noticed(notice)) }
  if not notices.is_empty() { return notices.join(" ") }
  if workshop.is_building {
    tray = if screen.is_on_end { "the tray below" } else { "the tray" }
    return "Add toys from {tray}, and drag them into place. Then choose Try."
  }

  if not current.puzzle.has_toy() { return "A wall with no toy can't be won. Add one in Build." }
  drive = game.transmission else return "Press on the wall, and drag to sketch a loop."
  if drive.stall() is some(stall) { return words.stalled(stall, drive) }
  if winning.is_won { return "Everything turns the right way!" }
  if not crank.has_turned_once {
    return "The chain is on. Turn the crank, and watch the toys."
  }

  wrong = game.outcomes.count(outcome => outcome != :right)
  "{wrong.with_noun("toy has", "toys have")} gone wrong. Drag the chain to change it, or sketch anew."
}
