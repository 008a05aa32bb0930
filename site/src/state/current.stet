// The window that's open.
import json { Json }
import storage
import ../rules/address { window_at }
import ../rules/back_streets { display_for }
import ../rules/displays { Display }
import ../rules/place { Number, Place }
import ./game
import ./losses
import ./older
import ./saved
import ./shopkeeper
import ./workshop

// Older pages left the place out if it was a numbered window, and so called this a detour.
data LastOpen { place: Place? = none }
LastOpen is Json

live last_open = storage.slot("detour", LastOpen {})

pub var place: Place = match @last_open.value.place {
  some(last) if can_open(last) => last
  else => :numbered(older.progress.value.window)
}

pub live number: Number? = if @place is :numbered(it) { it } else { none }

// The bench has no display, since no shopkeeper has set it out.
pub live display: Display? = match @place {
  :numbered(window) => display_for(window)
  :shared(code) => window_at(code) else panic("only a code that works is opened")
  :bench => none
}

pub live name = @display?.name else saved.bench.name
pub live puzzle = @display?.puzzle else saved.bench.puzzle
pub live wall = @puzzle.wall

fn can_open(wanted: Place) -> Bool {
  if wanted is :shared(code) { window_at(code) is not none } else { true }
}

pub fn open(wanted: Place) {
  if not can_open(wanted) {
    game.forget_rejected()
    return losses.report(:address)
  }

  saved.visit(wanted)
  @last_open.set(LastOpen { place: wanted })
  if wanted == @place { return }
  @place = wanted
  shopkeeper.forget_hints()
  workshop.forget_edits()
  game.start_from_saved_chain()
}
