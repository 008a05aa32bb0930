// The sill under the window: a line on how things stand, and the controls.
import icons { Icon }
import ../state/controls
import ../state/crank
import ../state/current
import ../state/game
import ../state/hand
import ../state/losses
import ../state/screen
import ../state/shopkeeper
import ../state/winning
import ../state/workshop
import ./words
import ./words { Advice }

pub view Sill() {
  // On a phone, the tools may have been scrolled to.
  task show_notice {
    run while workshop.notice is not none
    restart on workshop.notice

    Window.scroll_into_view("status")
  }

  <div class="sill">
    <p id="status" class.notice={workshop.notice is not none} role="status">{status()}</p>
    <div class="controls">
      <Tool label="Undo" disabled={not controls.can_undo} on.click={controls.take_back()}>
        <Icon name={icons.undo_2}/>
      </Tool>
      <Tool label="Best" disabled={not controls.can_fit_best} on.click={controls.fit_best()}>
        <Icon name={icons.trophy}/>
      </Tool>
      <Tool label="Clear" disabled={not controls.can_use_chain} on.click={game.clear()}>
        <Icon name={icons.eraser}/>
      </Tool>
      if current.place != :bench {
        <Tool
          label="Hint"
          disabled={not shopkeeper.has_more_hints}
          on.click={shopkeeper.ask_for_hint()}
        >
          <Icon name={icons.lightbulb}/>
        </Tool>
      }
      <button class="go" disabled={not controls.can_use_chain} on.click={controls.toggle_crank()}>
        <Icon name={if crank.is_running { icons.pause } else { icons.rotate_cw }}/>
        if crank.is_running { "Stop the crank" } else { "Turn the crank" }
      </button>
    </div>
  </div>
}

view Tool(label: Str, children: view(), ...button) {
  <button aria-label={label} ...>children()<span class="wide-only">{label}</span></button>
}

// The line says one thing at a time. What the hand is doing comes first, since it's soon over. Then
// comes whatever has just gone wrong, and only then the advice, which can always wait.
fn status() -> Text {
  about_the_hand() else about_a_setback() else words.advised(advice())
}

fn about_the_hand() -> Text? {
  if hand.gesture is :sketching(_) { return words.handling(:sketching) }
  if hand.is_threading {
    return words.handling(:pulling(can_go: hand.preview is not none))
  }

  if hand.carried_breach is some(breach) { return words.breached(breach) }
  (_, now) = try hand.carried
  words.handling(:hanging(now.x, now.y))
}

// A refused sketch is still drawn on the wall, so it's explained ahead of any notice.
fn about_a_setback() -> Text? {
  if game.rejected is some(rejected) { return "{words.refused(rejected.refusal)}" }
  var notices = losses.reported.map(loss => "{words.lost(loss)}")
  if workshop.notice is some(notice) { notices.push(words.noticed(notice)) }
  if notices.is_empty() { none } else { notices.join(" ") }
}

// This names the first thing that's missing on the way to a win.
fn advice() -> Advice {
  if workshop.is_building { return :build(is_tray_below: screen.is_on_end) }
  if not current.puzzle.has_toy() { return :add_a_toy }
  drive = game.transmission else return :sketch
  if drive.stall() is some(stall) { return :unstall(stall, drive) }
  if not crank.has_turned_once { return :turn_the_crank }
  if winning.is_won { return :won }
  :mend(wrong_toys: game.outcomes.count(outcome => outcome != :right))
}
