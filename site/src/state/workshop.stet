// The player's bench, which is the same in every tab.
import json { Json }
import storage
import ../rules/bench { Cost, Edit, Step }
import ../rules/drive { crank_index }
import ../rules/limits { Breach }
import ./current
import ./game
import ./hand
import ./saved

pub type Mode = building | trying
Mode is Json

// What there is to say of the last edit: why it was refused, or which chains it cost.
pub type Notice = refused(Breach) | cost(Cost, by_move: Bool)

// What the builder is being asked to agree to.
pub type Question = undo(links: Int) | copy_over(bench_name: Text)

live last_mode = storage.slot("bench_mode", Mode.building)

pub var mode: Mode = @last_mode.value

pub var notice: Notice? = none
pub var question: Question? = none
var choice = crank_index
var steps = List<Step>()

pub live bench = saved.bench
pub live offer = @bench.offer()
pub live is_building = current.place == :bench and @mode == :building
pub live can_undo = not @steps.is_empty()

// The index of the sprocket that's being worked on.
pub live chosen = if @choice < @bench.puzzle.wall.size { @choice } else { crank_index }

pub fn switch(to: Mode) {
  @last_mode.set(to)
  if to == @mode { return }
  @mode = to
  @notice = none
  game.come_to_rest()
}

pub fn choose(sprocket: Int) {
  @choice = sprocket
  forget_refusal()
}

pub fn apply(change: Edit) {
  made = saved.change_bench(it => it.apply(change)) catch breach { return refuse(breach) }
  step = made else return forget_refusal()
  @notice = step.cost.map(cost => Notice.cost(cost, by_move: change is :move(_, _, _)))
  @steps.push(step)
  if change is :add(_) { @choice = @bench.puzzle.wall.size - 1 }
  if change is :remove(_) { @choice = crank_index }
  game.follow_saved_chain()
}

fn refuse(breach: Breach) { @notice = :refused(breach) }

// The notice of a cost stays, since Undo would still make it good.
fn forget_refusal() {
  if @notice is some(:refused(_)) { @notice = none }
}

pub fn copy_open_window() {
  if @bench.puzzle.wall.size > 1 { ask(:copy_over(@bench.name)) } else { make_copy() }
}

fn make_copy() {
  change = Edit.copy_window(current.name, current.puzzle)
  current.open(:bench)
  switch(:building)
  choose(crank_index)
  apply(change)
}

pub fn remove_chosen() { apply(:remove(@bench.puzzle.wall[@chosen])) }

pub fn move_chosen(typed_x: Str, typed_y: Str) {
  (some(x), some(y)) =
    (typed_x.trim().to_int(), typed_y.trim().to_int()) else return refuse(:bad_place)

  apply(:move(@bench.puzzle.wall[@chosen], x, y))
}

pub fn resupply(typed: Str) {
  if typed.trim().to_int() is some(links) { apply(:resupply(links)) } else { refuse(:bad_supply) }
}

pub fn take_back() {
  step = @steps.last() else return
  if @bench.win_at_stake(step) is some(won) { ask(:undo(won.links())) } else { undo() }
}

// A sprocket that's in the hand would otherwise be put down behind the question.
fn ask(wanted: Question) {
  hand.cancel()
  @question = wanted
}

pub fn answer(goes_ahead: Bool) {
  asked = @question.take() else return
  if not goes_ahead { return }
  match asked {
    :undo(_) => undo()
    :copy_over(_) => make_copy()
  }
}

fn undo() {
  step = @steps.pop() else return
  saved.change_bench(it => it.take_back(step))
  @notice = none
  game.follow_saved_chain()
}

pub fn forget_edits() {
  @steps.clear()
  @notice = none
  @question = none
}

// Undo is forgotten, or it would erase the other tab's work.
pub fn follow_other_tab() {
  forget_edits()
  game.follow_saved_chain()
}
