// The player's bench, which is the same in every tab.
import json { Json }
import storage
import ../rules/bench { Bench, Edit, Step }
import ../rules/chain { Chain }
import ../rules/drive { Puzzle, crank }
import ../rules/limits { Breach }
import ../rules/point { Point }
import ./game

pub type Mode = building | trying
Mode is Json

// It's kept apart from the progress, so nothing that's done here can reach another window.
live saved = storage.slot("bench", Bench(), on.outside_change: follow_other_tab())
live last_mode = storage.slot("bench_mode", Mode.building)

pub var mode: Mode = @last_mode.value

// Why the last edit was refused.
pub var breach: Breach? = none
var choice = crank
var steps = List<Step>()

pub live bench = @saved.value
pub live is_unreadable = @saved.is_unreadable
pub live best_chain = @bench.best_chain()
pub live offer = @bench.offer()
pub live is_building = game.place == :bench and @mode == :building
pub live can_undo = not @steps.is_empty()

// The index of the sprocket that's being worked on.
pub live chosen = if @choice < @bench.puzzle.wall.size { @choice } else { crank }

pub fn switch(to: Mode) {
  @last_mode.set(to)
  if to == @mode { return }
  @mode = to
  @breach = none
  game.come_to_rest()
}

pub fn choose(sprocket: Int) {
  @choice = sprocket
  @breach = none
}

pub fn apply(change: Edit) {
  step = @saved.change(it => it.apply(change)) catch refusal {
    @breach = refusal
    return
  }

  @breach = none
  @steps.push(step else return)
  if change is :add(_) { @choice = @bench.puzzle.wall.size - 1 }
  if change is :remove(_) { @choice = crank }
  game.follow_saved_chain()
}

pub fn copy_open_window() {
  change = Edit.copy_window(game.name, game.puzzle)
  game.open(:bench)
  switch(:building)
  choose(crank)
  apply(change)
}

pub fn remove_chosen() { apply(:remove(@bench.puzzle.wall[@chosen])) }

pub fn move_chosen(typed_x: Str, typed_y: Str) {
  (some(x), some(y)) = (typed_x.trim().to_int(), typed_y.trim().to_int()) else {
    @breach = :bad_place
    return
  }

  apply(:move(@bench.puzzle.wall[@chosen], x, y))
}

pub fn resupply(typed: Str) {
  if typed.trim().to_int() is some(links) { apply(:resupply(links)) } else { @breach = :bad_supply }
}

pub fn take_back() {
  step = @steps.pop() else return
  @saved.change(it => it.take_back(step))
  @breach = none
  game.follow_saved_chain()
}

pub fn forget_edits() {
  @steps.clear()
  @breach = none
}

// Undo is forgotten, or it would erase the other tab's work.
fn follow_other_tab() {
  forget_edits()
  game.follow_saved_chain()
}

pub fn keep_sketch(sketch: List<Point>) { @saved.change(it => it.keep_sketch(sketch)) }

pub fn record(won: Puzzle, winner: Chain) { @saved.change(it => it.record(won, winner)) }
