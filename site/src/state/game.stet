// The window that's being played, and the chain that's on its wall.
import storage
import extra/undo
import ../rules/back_streets { display_for }
import ../rules/chain { Chain, Refusal, tighten }
import ../rules/drive { Drive, Outcome }
import ../rules/point { Point }
import ../rules/progress { Number, Progress, Score }
import ./crank
import ./hand
import ./snap

pub data Rejected { sketch: List<Point>, refusal: Refusal }

// Something that was saved, and can't be used.
pub type Loss = chain | progress

live saved = storage.slot("progress", Progress(), on.outside_change: follow_other_tab())

pub var number: Number = @saved.value.window
pub var fitted: Chain? = none

// The last sketch, if it couldn't be made into a chain.
pub var rejected: Rejected? = none

// What the player is being told was lost. That can end before its cause does, or outlast it.
pub var loss: Loss? = none

// How many runs of the shopkeeper's chain have been given away.
pub var hints = 0
var history = undo.History<Chain?>.new()

pub live display = display_for(@number)
pub live wall = @display.puzzle.wall
pub live transmission = @fitted.map(it => Drive(@display.puzzle, it))
pub live is_driven = @transmission is some(it) and it.stall() is none
pub live outcomes = @transmission?.outcomes(@wall) else []
pub live can_undo = @history.can_undo()
pub live scores = @saved.value.scores
live best_chain = @saved.value.best_chain(@number, @display.puzzle)
pub live can_fit_best = @best_chain is not none and @best_chain != @fitted
pub live shopkeepers_chain = @display.shopkeepers_chain()
pub live has_more_hints = @hints < @shopkeepers_chain.track.legs.size

// A chain that was cleared is saved as an empty sketch.
live is_left_off = @fitted is none
  and @saved.value.sketches.get(@number) is some(sketch)
  and not sketch.is_empty()
  and saved_chain() is none

live is_solved = @fitted is some(it) and @display.puzzle.is_solved_by(it)
pub live is_won = @is_solved and crank.has_turned_once

// What a toy has been seen to do. Nobody knows until the crank has been turned.
pub fn outcome(sprocket: Int) -> Outcome? {
  if not crank.has_turned_once { return none }
  :toy(_, wants) = (try @wall.get(sprocket)).role else return none
  @transmission?.outcome(sprocket, wants)
}

pub fn open(window: Number) {
  @saved.change(it => it.visit(window))
  if window == @number { return }
  @number = window
  @history.clear()
  @hints = 0
  show(saved_chain())
}

// Undo is forgotten too, or it would erase the other tab's chain.
fn follow_other_tab() {
  latest = saved_chain()
  if latest == @fitted { return }
  @history.clear()
  show(latest)
}

fn saved_chain() -> Chain? { try_on(try @saved.value.sketches.get(@number)) }

pub fn try_on(sketch: [Point]) -> Chain? {
  tighten(@wall, sketch) catch _ { return none }
}

// If the saved text goes bad later, the slot keeps its last value, so nothing is lost then.
task restore {
  @fitted = saved_chain()
  if @saved.is_unreadable { @loss = :progress }
}

task report_lost_chain {
  run while @is_left_off
  restart on @number

  @loss = :chain
}

task record_win {
  run while @is_won

  (window, puzzle, winner) = (@number, @display.puzzle, @fitted else return)
  score = Score(winner.links(), @shopkeepers_chain.links())
  @saved.change(it => it.record(window, puzzle, winner, score))
}

// A sketch that's refused leaves the old chain where it was.
pub fn thread(sketch: [Point]) {
  tight = tighten(@wall, sketch) catch refusal {
    @rejected = Rejected { sketch, refusal }
    return
  }

  if @fitted != tight { @history.record(@fitted) }
  fit(tight)
  snap.play(@wall, sketch)
}

pub fn clear() {
  if @fitted is not none { @history.record(@fitted) }
  fit(none)
}

pub fn fit_best() {
  if not @can_fit_best { return }
  @history.record(@fitted)
  fit(@best_chain)
}

pub fn take_back() {
  var earlier = @fitted
  if @history.undo(edit earlier) { fit(earlier) }
}

fn fit(take replacement: Chain?) {
  (window, sketch) = (@number, replacement?.track.outline() else [])
  @saved.change(it => it.keep_sketch(window, sketch))
  show(replacement)
}

fn show(take replacement: Chain?) {
  @fitted = replacement
  @rejected = none
  @loss = none
  crank.reset()
  hand.cancel()
  snap.finish()
}

pub fn toggle_crank() {
  if @fitted is none { return }
  forget_rejected()
  crank.toggle()
}

pub fn forget_rejected() { @rejected = none }

pub fn forget_loss() { @loss = none }

pub fn ask_for_hint() {
  if @has_more_hints { @hints += 1 }
}
