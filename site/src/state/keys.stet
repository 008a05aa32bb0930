// Playing from the keyboard, where a cursor on the wall stands in for the pointer.
import widgets/shortcuts { Command }
import ../rules/point { Point }
import ./controls
import ./game
import ./hand { keyboard }
import ./screen
import ./shopkeeper
import ./workshop

const stride = 20.0

pub type Shortcut = turn_crank | take_back | hint | cancel

pub const commands: List<Command<Shortcut>> = [
  Command { id: Shortcut.turn_crank, label: "Start or stop the crank", keys: "c" },
  Command { id: Shortcut.take_back, label: "Undo", keys: "mod+z" },
  Command { id: Shortcut.hint, label: "Ask for a hint", keys: "h" },
  Command { id: Shortcut.cancel, label: "Give up a sketch, a pull or a move", keys: "escape" },
]

pub var cursor = Point(60, 60)

pub fn run(shortcut: Shortcut) {
  match shortcut {
    :turn_crank => controls.toggle_crank()
    :take_back => controls.take_back()
    :hint => shopkeeper.ask_for_hint()
    :cancel => {
      hand.cancel()
      game.forget_rejected()
    }
  }
}

pub fn press_on_wall(event: KeyEvent) {
  if event.alt or event.ctrl or event.meta { return }
  match event.key {
    "ArrowLeft" => step(Point(-1, 0))
    "ArrowRight" => step(Point(1, 0))
    "ArrowUp" => step(Point(0, -1))
    "ArrowDown" => step(Point(0, 1))
    " " | "Enter" => if not event.repeat { press_or_release() }
    "Delete" | "Backspace" if workshop.is_building => if not event.repeat {
      workshop.remove_chosen()
    }
    else => return
  }

  event.prevent_default()
}

fn step(direction: Point) {
  @cursor = hand.on_wall(@cursor + screen.direction(direction) * stride)
  hand.move(keyboard, @cursor)
}

fn press_or_release() {
  if hand.gesture == :resting { hand.press(keyboard, @cursor) } else { hand.release(keyboard) }
}
