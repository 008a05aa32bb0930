// The chain that's on the open window's wall, and its Undo.
import extra/undo
import ../rules/chain { Chain, Refusal, tighten, try_tighten }
import ../rules/drive { Drive }
import ../rules/point { Point }
import ./crank
import ./current
import ./hand
import ./losses
import ./saved
import ./snap

pub data Rejected { sketch: List<Point>, refusal: Refusal }

pub var fitted: Chain? = none

// The last sketch, if it couldn't be made into a chain.
pub var rejected: Rejected? = none

var history = undo.History<Chain?>.new()

pub live transmission = @fitted.map(it => Drive(current.puzzle, it))
pub live is_driven = @transmission is some(it) and it.stall() is none
pub live outcomes = @transmission?.outcomes(current.wall) else []
pub live can_undo = @history.can_undo()

live best_chain = saved.best_chain(current.place, current.puzzle)
pub live has_other_best = @best_chain is not none and @best_chain != @fitted

live saved_sketch = saved.sketch(current.place)

// Whether the window has a saved chain that no longer passes the rules.
pub live is_left_off = @fitted is none and not @saved_sketch.is_empty() and saved_chain() is none

fn saved_chain() -> Chain? { try_tighten(current.wall, @saved_sketch) }

// The player's changes are saved, and can be undone.

// A sketch that's refused leaves the old chain where it was.
pub fn tighten_and_save(sketch: [Point]) {
  tight = tighten(current.wall, sketch) catch refusal {
    @rejected = Rejected { sketch, refusal }
    return
  }

  change_and_save(tight)
  snap.play(current.wall, sketch)
}

pub fn clear() { change_and_save(none) }

pub fn fit_best() { change_and_save(@best_chain) }

pub fn take_back() {
  var earlier = @fitted
  if @history.undo(edit earlier) { save_and_show(earlier) }
}

fn change_and_save(take replacement: Chain?) {
  if @fitted != replacement { @history.record(@fitted) }
  save_and_show(replacement)
}

fn save_and_show(take replacement: Chain?) {
  saved.keep_sketch(current.place, replacement?.track.outline() else [])
  show_without_saving(replacement)
}

// The rest only follow what's already saved.

pub fn start_from_saved_chain() { start_from(saved_chain()) }

pub fn follow_saved_chain() {
  latest = saved_chain()
  if latest != @fitted { start_from(latest) }
}

// Undo is forgotten, or it would bring another window's chain, or erase another tab's.
fn start_from(take latest: Chain?) {
  @history.clear()
  show_without_saving(latest)
}

fn show_without_saving(take replacement: Chain?) {
  @fitted = replacement
  losses.forget_all()
  come_to_rest()
}

// The bench's wall can change while it has no chain on, and Undo mustn't fit one from before that.
task follow_wall {
  restart on current.wall

  @history.clear()
  come_to_rest()
}

// A turn of the crank with too few links mustn't become a win when another tab adds some.
task follow_supply {
  restart on current.puzzle.links

  crank.reset()
}

pub fn come_to_rest() {
  forget_rejected()
  crank.reset()
  hand.cancel()
  snap.finish()
}

pub fn forget_rejected() { @rejected = none }
