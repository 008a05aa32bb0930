// The shopkeeper's chain for the open window, and the hints that give it away.
import ./current

pub live chain = current.display?.shopkeepers_chain()

// How many of its runs have been given away.
pub var hints = 0

pub live has_more_hints = @chain is some(it) and @hints < it.track.legs.size

pub fn ask_for_hint() {
  if @has_more_hints { @hints += 1 }
}

pub fn forget_hints() { @hints = 0 }
