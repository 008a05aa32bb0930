// What the sill's buttons and their keys do. In Build, Undo takes back edits, and the chain is only
// there to be seen.
import ./crank
import ./game
import ./workshop

pub live can_undo = if workshop.is_building { workshop.can_undo } else { game.can_undo }
pub live can_use_chain = game.fitted is not none and not workshop.is_building
pub live can_fit_best = game.has_other_best and not workshop.is_building

pub fn take_back() {
  if workshop.is_building { workshop.take_back() } else { game.take_back() }
}

pub fn fit_best() {
  if @can_fit_best { game.fit_best() }
}

pub fn toggle_crank() {
  if not @can_use_chain { return }
  game.forget_rejected()
  crank.toggle()
}
